import test_tabs { BrowserTab, css, role }
import ../testing/fixtures { parking_form }
import ../testing/page {
  counts, download, move, numbers, open_csv, open_example, put_back, search, totals,
}
import ../testing/scenes {
  open_objections, open_seven_letters, open_ten_letters, open_with_five_themes,
}

with test_tabs

fn column(tab: BrowserTab, nth: Int) -> List<Text> {
  tab.texts(css("#register tbody tr > :nth-child({nth})"))
}

test "every submission is listed once, with its home and how it's counted" {
  tab = open_ten_letters()
  tab.click("Count people")
  expect column(tab, 2).join(" ") == "Ann Bo Cy Di Ann Ed Flo Gus Ann Anonymous"
  homes = List.filled(5, Text("Campaign 1")) + List.filled(3, Text("Campaign 2"))
  expect column(tab, 6) == homes + ["Single voices", "Single voices"]
  expect column(tab, 7).join(",") == "With no. 9,Yes,Yes,Yes,With no. 9,Yes,Yes,Yes,Yes,Yes"
  tab.click("Count distinct texts")
  tab.click(css(".label", text: "Hill"))
  expect column(tab, 1) == ["1", "2", "5", "8", "9"]
  expect tab.texts(css("#register tbody tr:last-child > *")) == [
    "9",
    "Ann",
    "Mar 5, 2026",
    "Hill",
    "Support",
    "Single voices",
    "Yes",
    "I was wrong. Plant the trees.",
  ]
  expect column(tab, 7) == ["Yes", "With no. 1", "With no. 1", "With no. 6", "Yes"]
}

test "a submission with no comment is still counted and listed" {
  tab = open_csv("email,stance,comment\nann@example.org,no,")
  expect counts(tab, "stance") == "0 0 0 1"
  tab.click("Read submission 1, from ann@example.org")
  expect tab.is_visible("This submission has no comment.")
}

test "the table finds a word anywhere in a letter" {
  tab = open_ten_letters()
  search(tab, "mother")
  expect column(tab, 2) == ["Cy"]
}

test "a letter opens whole, with its own words marked, and can be compared with the form" {
  tab = open_ten_letters()
  tab.click(css("figcaption button", text: "Di"))
  expect tab.texts(css("dialog .sheet")) == [
    "Save our parking on Alder Street. The shops depend on people who drive here. {fixtures.change}",
  ]
  expect tab.texts(css("dialog .facts > *")) == ["Oppose", "Docks", "Mar 2, 2026"]
  expect tab.texts(css("dialog mark")) == [fixtures.change]
  tab.click("Compared with the form")
  expect tab.has_text(css("dialog del"), "Think again.")
    and tab.has_text(css("dialog ins"), "January")
  tab.press("escape")
  expect tab.count(role(:dialog)) == 0
}

test "a letter that isn't counted leads to the one that is" {
  tab = open_ten_letters()
  tab.click("Read submission 5, from Ann")
  expect tab.texts(css(".counting dd")) == [
    "It's counted with submission 9, the sender's latest.",
    "It's counted with submission 1, the first with these words.",
  ]
  tab.click("submission 9")
  expect tab.texts(css("dialog .sheet")) == ["I was wrong. Plant the trees."]
  expect tab.texts(css(".counting dd")) == ["It counts as one voice.", "It counts as one voice."]
  tab.click("Close")
  expect tab.count(role(:dialog)) == 0
}

test "the download has the rows that the filters and the search leave" {
  tab = open_ten_letters()
  tab.click("Campaign 1")
  search(tab, "docks")
  rows = download(tab)
  expect rows[1..].map(row => row[..6].join(",")) == [
    "3,Cy,cy@example.org,Docks,2026-03-02,Oppose", "4,Di,di@example.org,Docks,2026-03-02,Oppose",
  ]
  expect rows[1][7..] == ["1", "yes", "yes", fixtures.addition, ""]
}

test "the download has every submission once, whichever page of the table is showing" {
  comments = List.filled_by(25, at => "Plan {at / 4} please")
  tab = open_csv("stance,comment\n" + comments.map(it => "for,{it}\n").join(""))
  tab.click("Count distinct texts")
  tab.click("Next page")
  expect column(tab, 1)[0] == "11"
  rows = download(tab)[1..].list()
  expect rows.map(row => copy row[0]) == List.filled_by(25, at => "{at + 1}")
  expect rows.map(row => copy row[6]) == comments
}

test "a signature isn't quoted, but the whole letter, the table and the download show it" {
  signed = "{parking_form}\nDi Eze\n4 Elm Road\nDocks\nSpringfield, IL 62704"
  var file = "name,neighborhood,stance,comment\n"
  for name in ["Ann Lee", "Bo Chan", "Cy Diaz"] { file.add("{name},Docks,oppose,{parking_form}\n") }
  file.add("Di Eze,Docks,oppose,\"{signed}\"")
  tab = open_csv(file)
  expect totals(tab) == "4 submissions, 4 people, 1 distinct text"
  expect tab.texts(css(".makeup dd")) == ["4", "0", "0"] and tab.count(css(".remark")) == 0

  // A tab reads a line break as a space.
  expect column(tab, 8)[3] == signed.replace("\n", " ")
  expect download(tab)[4][6..] == [signed, "1", "yes", "no", "", ""]
  tab.click("Read submission 4, from Di Eze")
  expect tab.texts(css("dialog .sheet")) == [signed.replace("\n", " ")]
  expect tab.count(css("dialog mark")) == 0
}

test "the download ends with each submission's own themes, and its other columns don't change" {
  set_time_limit(120s)
  before = download(open_seven_letters())
  tab = open_with_five_themes()
  tab.click("Count people")
  after = download(tab)
  expect after.map(row => copy row[11]) == [
    "Themes", "Bus service", "Parking; Access", "Parking; Access", "Parking; Access",
    "Parking; Bus service", "Access", "Trees",
  ]
  expect after.map(row => row[..11].list()) == before.map(row => row[..11].list())
}

// Letters 1 to 3 are Campaign 1, and letter 4 is moved to it.
fn open_labeled_letters() -> BrowserTab {
  tab = open_csv(fixtures.csv_of([
    ["Name", "Date", "Stance", "Comment"],
    ["Ann Lee", "2026-03-02", "oppose", parking_form],
    ["Bo Chan", "2026-03-02", "oppose", parking_form],
    ["Cy Diaz", "2026-03-02", "oppose", parking_form],
    ["Di Eze", "", "oppose", "My van needs a space."],
    ["Ed Fox", "2026-03-02", "oppose", "We need handicapped parking nearby."],
    ["Flo Gray", "2026-03-02", "", "When does it start?"],
    ["Gus Hall", "2026-03-02", "support", "The cost is not stated, and no date is given."],
  ]))
  move(tab, 4, 1)
  tab
}

test "a search for a label finds just the rows that show it, and other searches go word by word" {
  set_time_limit(120s)
  tab = open_labeled_letters()
  for (typed, found) in [
    ("by hand", "4"), ("No date", "4"), ("Not stated", "6"), ("Campaign 1", "1 2 3 4"),
    ("Campaign 2", ""), ("handicapped", "5"), ("cost stated", "7"), ("hand by", "4 5"),
    ("date", "7"), ("stated not", "6 7"), ("Campaign 01", ""),
    ("", "1 2 3 4 5 6 7"),
  ] {
    search(tab, typed)
    expect (typed, numbers(tab).join(" ")) == (typed, Text(found))
  }
}

test "a letter that's put back leaves the search for “by hand” at once" {
  set_time_limit(120s)
  tab = open_objections([
    ("Ann Lee", parking_form),
    ("Bo Chan", parking_form),
    ("Cy Diaz", parking_form),
    ("Di Eze", "My van needs a space."),
    ("Ed Fox", "We need handicapped parking nearby."),
  ])
  move(tab, 4, 1)
  search(tab, "by hand")
  expect numbers(tab) == ["4"]
  put_back(tab, 4)
  expect numbers(tab).is_empty() and tab.is_visible("Try other words, or fewer filters.")
  search(tab, "Campaign 1")
  expect numbers(tab) == ["1", "2", "3"]
  search(tab, "Single voices")
  expect numbers(tab) == ["4", "5"]
}

test "in the example, a label's rows can be downloaded, and the filters still apply" {
  set_time_limit(120s)
  tab = open_example()
  for (typed, nth, cell, count) in [
    ("campaign 2", 7, "2", 409), ("Mixed", 5, "Mixed", 205), ("Not stated", 5, "Not stated", 25),
  ] {
    search(tab, typed)
    expect download(tab)[1..].map(row => copy row[nth]) == List.filled(count, Text(cell))
  }

  tab.click(css(".bar-row .label", text: "Support"))
  expect numbers(tab).is_empty() and tab.is_disabled("Download these")
}

// Returns the number, date, stance and home that each row shows, on every page of the table.
fn shown_rows(tab: BrowserTab) -> List<List<Text>> {
  var rows = List<List<Text>>()
  if numbers(tab).is_empty() { return rows }
  loop {
    columns = [1, 3, 5, 6].map(nth => column(tab, nth))
    rows.extend(List.filled_by(columns[0].size, at => columns.map(it => copy it[at]).list()))
    if not tab.is_visible("Next page") or tab.is_disabled("Next page") { return rows }
    tab.click("Next page")
  }
}

test "every label finds just the rows whose cells show it, whatever the letters say" {
  set_time_limit(240s)

  // There are eleven campaigns and four single voices, and every sender is named with all the
  // labels.
  var file = "name,date,stance,comment\n"
  for row in 0..37 {
    topic = if row < 33 { row / 3 } else { row }
    date = if row % 4 == 1 { "" } else { "2026-03-12" }
    stance = if topic % 3 == 0 { "" } else { "oppose" }
    file.add("Not stated No date by hand Campaign {row},{date},{stance},Plan{topic} is bad.\n")
  }

  tab = open_csv(file)
  for _ in 0..3 { tab.click("Next page") }
  move(tab, 34, 1)
  move(tab, 35, 5)
  for _ in 0..3 { tab.click("Previous page") }
  all = shown_rows(tab)
  expect all.size == 37
  campaigns = [1, 2, 5, 11, 12].map(number => "Campaign {number}")
  for label in campaigns.list() + ["Not stated", "No date", "by hand"] {
    expected = all.filter(cells => cells.any(cell => cell.split_text(", ").has(label)))
    expect expected.is_empty() == (label == "Campaign 12")
    for typed in [copy label, " {label.upper_ascii().replace(" ", " \u{a0} ")} "] {
      search(tab, typed)
      expect shown_rows(tab) == expected
    }
  }
}
