import test_tabs { BrowserTab, css, open_tab }
import ./testing/fixtures
import ./testing/page {
  common_wording, counts, dots, download, open_csv, open_example, open_file, press_theme, quoted,
  senders, status, totals, wait_for_charts,
}
import ./testing/scenes { open_ten_letters, open_with_buses_tagged }

with test_tabs

test "the made-up consultation opposes by submissions, and supports by distinct texts" {
  set_time_limit(120s)
  tab = open_example()
  expect totals(tab) == "3,060 submissions, 2,385 people, 1,083 distinct texts"
  expect tab.texts(css(".shares span"))
    == ["34% support", "59% oppose", "42% support", "49% oppose", "55% support", "29% oppose"]
  tab.click("Count people")
  expect tab.texts(css("[data-chart=stance] .count")) == ["995", "205", "25", "1,160"]
  tab.click(css(".bar-row .label", text: "Oppose"))
  expect tab.texts(css(".filter-bar [role=status]")) == ["Counting 1,160 of 2,385 people"]
}

const readme: [u8] = embed "../../README.md"

test "the file in the README opens with the figures and the quotation that it gives" {
  (_, some(rest)) = readme.cut_bytes("```csv\n") else panic("the README has a file to try")
  tab = open_csv(rest.cut_bytes("```").0.utf8_lossy())
  expect totals(tab) == "7 submissions, 6 people, 5 distinct texts"
  expect tab.texts(css(".shares span"))
    == ["43% support", "57% oppose", "50% support", "50% oppose", "60% support", "40% oppose"]
  expect counts(tab, "group") == "4 3" and tab.count(css(".alert")) == 0
  tab.click("Campaign 1")
  expect tab.texts(css(".summary")) == ["Of 4 submissions, 1 added or changed something."]
  expect common_wording(tab) == "Save our parking. The shops depend on it."
  expect quoted(tab) == ["My van needs a space."] and senders(tab) == ["Cy Diaz"]
}

test "a campaign's disc shrinks to its distinct texts, and pressing it filters the rest" {
  set_time_limit(120s)
  tab = open_example()
  expect tab.texts(css(".disc .count")) == ["1,086", "409", "349", "230", "119", "95", "57", "715"]
  tab.click("Count distinct texts")
  expect tab.texts(css(".disc .count")) == ["52", "37", "140", "56", "34", "43", "6", "715"]
  expect tab.texts(css(".headline"))[2] == "“Give our kids a safe walk to school.”"
  tab.click("Campaign 3")
  expect tab.texts(css("[data-chart=stance] .count")) == ["140", "0", "0", "0"]
}

test "a dropped file takes the example's place, and filters don't carry over in either direction" {
  set_time_limit(120s)
  tab = open_example()
  tab.click("Campaign 7")
  tab.add_file("ten.csv", "text/csv", fixtures.ten_letters().bytes)
  tab.drop_files(css("h1"), ["ten.csv"])
  wait_for_charts(tab)
  expect tab.texts(css("h1")) == ["ten.csv"]
  expect status(tab) == "Counting all 10 submissions"
  tab.click("Campaign 1")
  tab.click("Back to the example")
  wait_for_charts(tab)
  expect status(tab) == "Counting all 3,060 submissions"
}

test "two files that are dropped together are refused, and then one of them opens alone" {
  set_time_limit(120s)
  tab = open_example()
  tab.add_file("ten.csv", "text/csv", fixtures.ten_letters().bytes)
  tab.add_file("late.csv", "text/csv", "stance,comment\nfor,Yes")
  tab.drop_files(css("h1"), ["ten.csv", "late.csv"])
  wait_for_charts(tab)
  expect status(tab) == "Counting all 3,060 submissions"
  expect tab.texts(css(".alert span")) == [
    "Those 2 files weren't opened. This page opens one file at a time. To count them together, put their rows in one file.",
  ]
  tab.drop_files(css("h1"), ["late.csv"])
  wait_for_charts(tab)
  expect status(tab) == "Counting all 1 submission" and tab.count(css(".alert")) == 0
}

test "a file that's refused says why, and leaves everything as it was" {
  tab = open_ten_letters()
  tab.click("Campaign 1")
  tab.click("Added")
  open_file(tab, "french.csv", "stance,comment\ncontre,Non")
  expect tab.texts(css(".alert span")) == [
    "french.csv wasn't opened. Row 2 gives its stance as “contre”. Use support, oppose or mixed, or leave it blank.",
  ]
  expect tab.texts(css("h1")) == ["ten.csv"] and status(tab) == "Counting 5 of 10 submissions"
  expect tab.attribute("Added", "aria-pressed") == "true"
  open_file(tab, "latin.csv", [0x89, 0xff, 0xfe])
  expect tab.has_text(css(".alert"), "It isn't UTF-8 text.")
  tab.click("Dismiss")
  expect tab.count(css(".alert")) == 0
}

test "a file that's refused while the example is loading doesn't stop it" {
  set_time_limit(120s)
  tab = open_tab("/")
  expect tab.count(css(".loading")) == 1
  open_file(tab, "empty.csv", "")
  expect tab.has_text(css(".alert"), "It has no responses in it.")
  expect status(tab) == "Counting all 3,060 submissions"
}

test "rows whose dates can't be read are kept, and the page says so" {
  tab = open_example()
  open_file(tab, "us.csv", "stance,comment,date\nfor,Yes,3/4/26\nno,No,4/3/26")
  expect status(tab) == "Counting all 2 submissions"
  expect tab.has_text(css(".alert.warning"), "2 dates aren't written like 2026-03-09.")
}

test "the page names each column that it didn't read" {
  tab = open_csv("stance,comment,Message,Phone,\nno,Save it.,I am 91.,,and I walk")
  expect tab.screen().contains("These columns weren't read: “Message”, column 5.")
}

test "a file with every kind of warning opens, and has them in order" {
  file = """
    Name|Email|Date|Stance|Comment|Phone
    Ann Lee|lees@x.org|2026-03-09 11:30 p.m. GMT-3:30|oppose|No, thanks.|555
    Bo Lee|lees@x.org|9/3/26|support|Yes; do it.|
    Cy Diaz||2026-03-10 noon|mixed|Maybe.|
    """
  tab = open_csv(file)
  expect download(tab)[1..].map(row => "{row[4]}|{row[6]}")
    == ["2026-03-09 23:30:00-03:30|No, thanks.", "|Yes; do it.", "2026-03-10|Maybe."]
  expect tab.attribute("Mar 9, 2026", "aria-description") == "1 submission: 1 oppose"
  expect tab.attribute("Mar 10, 2026", "aria-description") == "1 submission: 1 mixed"
  expect tab.is_visible("No date: 1")
  expect tab.texts(css(".alert.warning")) == [
    "This column wasn't read: “Phone”.",
    "1 date isn't written like 2026-03-09. Look under “No date”.",
    "1 time of day isn't written like 14:05 or 2:05 PM, so only the date was read.",
    "1 email address is shared: lees@x.org, by 2 people.",
  ]
}

test "a warning goes when its file does" {
  tab = open_csv("stance,comment,date\nfor,Yes,3/4/26")
  open_file(tab, "empty.csv", "")
  expect tab.screen().contains("1 date isn't written")
  open_file(tab, "iso.csv", "stance,comment,date\nfor,Yes,2026-03-04")
  expect not tab.screen().contains("1 date isn't written")
}

test "each way of counting redraws every chart" {
  tab = open_ten_letters()
  expect totals(tab) == "10 submissions, 8 people, 6 distinct texts"
  expect charts(tab) == ["4 1 0 5", "5 4 1", "5 3 2"]
  tab.click("Count people")
  expect charts(tab) == ["4 1 0 3", "3 4 1", "3 3 2"]
  expect tab.texts(css("[data-chart=stance] .share")) == ["50%", "13%", "0%", "38%"]
  tab.click("Count distinct texts")
  expect charts(tab) == ["2 1 0 3", "2 3 1", "3 1 2"]
}

test "the charts filter one another, and each keeps its own bars" {
  tab = open_ten_letters()
  tab.click(css(".label", text: "Docks"))
  expect charts(tab) == ["2 0 0 2", "5 4 1", "2 2 0"]
  tab.click(css(".label", text: "Not given"))
  tab.click(css(".label", text: "Oppose"))
  expect charts(tab) == ["2 1 0 2", "3 2 0", "2 0 0"]
  tab.click("Campaign 2")
  expect status(tab) == "Counting 0 of 10 submissions"
  tab.click("Remove filter: Oppose")
  expect totals(tab) == "2 submissions, 2 people, 1 distinct text"
  tab.click("Campaign 2")
  expect status(tab) == "Counting 5 of 10 submissions"
  tab.click("Clear filters")
  expect status(tab) == "Counting all 10 submissions"
}

test "the dots and bars are drawn from the same numbers as the figures" {
  tab = open_ten_letters()
  tab.click("Count distinct texts")
  expect [dots(tab, 1, "counted"), dots(tab, 1, "folded"), dots(tab, 1, "own")] == [3, 2, 2]
  expect [dots(tab, 2, "counted"), dots(tab, 2, "folded"), dots(tab, 2, "own")] == [1, 2, 0]
  expect dots(tab, 3, "counted[data-stance=mixed]") == 1
  expect (tab.attribute(css(".voice:last-child .bar [data-stance=support]"), "style")
    else "").contains("33.33%")

  // Hill has five submissions, which is the most. Docks has four, of which two texts oppose.
  docks = "[data-chart=neighborhood] .bar-row:nth-of-type(2) .bar"
  expect (tab.attribute(css(docks), "style") else "").contains("80%")
  expect (tab.attribute(css("{docks} [data-stance=oppose]"), "style") else "").contains("40%")
  tab.click(css(".label", text: "Docks"))
  expect [dots(tab, 1, "counted"), dots(tab, 1, "folded")] == [2, 0]
  tab.click("Campaign 2")
  expect dots(tab, 1, "counted") == 2
}

test "the two switches agree" {
  tab = open_ten_letters()
  tab.type("Count by", "By people")
  expect tab.is_checked("Count people") and status(tab) == "Counting all 8 people"
  tab.click("Count distinct texts")
  expect tab.value("Count by") == "texts"
}

test "a long list of campaigns or neighborhoods is folded, but what's chosen stays in view" {
  rows = List.filled_by(30, i => "for,Ward {i / 3},Plan {i / 3} please")
  tab = open_csv("stance,ward,comment\n{rows.join("\n")}")
  expect counts(tab, "group") == "3 3 3 3 3 3 3 0"
    and counts(tab, "neighborhood") == "3 3 3 3 3 3 3 3"
  tab.click("Show all 10 campaigns")
  tab.click("Campaign 10")
  tab.click("Show only the largest")
  tab.click("Show all 10")
  tab.click(css(".label", text: "Ward 9"))
  tab.click("Show fewer")
  expect counts(tab, "group") == "0 0 0 0 0 0 0 3 0"
    and counts(tab, "neighborhood") == "0 0 0 0 0 0 0 0 3"
}

test "the example's discs stay on one row on a laptop" {
  set_time_limit(120s)
  tab = open_example()
  for width in [1024, 1220, 1280, 1440] {
    tab.resize(width, 800)
    boxes = tab.bounding_boxes(css(".disc"))
    expect boxes.size == 8 and boxes.all(box => box.y == boxes[0].y)
  }
}

test "the page fits a phone" {
  set_time_limit(120s)
  tab = open_example()
  tab.resize(360, 740)
  expect not tab.overflows_horizontally(css("html"))
  tab.click("Campaign 1")
  tab.click("Count distinct texts")
  expect not tab.overflows_horizontally(css("html"))
}

test "nothing that someone does at random breaks the page" {
  set_time_limit(120s)
  open_ten_letters().run_random_steps(40)
}

test "nor does it once there are themes, and one is chosen" {
  set_time_limit(120s)
  tab = open_with_buses_tagged()
  press_theme(tab, "Buses")
  tab.run_random_steps(40)
}

fn charts(tab: BrowserTab) -> List<Text> {
  [counts(tab, "stance"), counts(tab, "neighborhood"), counts(tab, "group")]
}
