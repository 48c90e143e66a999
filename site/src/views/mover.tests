import test_tabs { BrowserTab, css, role }
import ../testing/fixtures { nine_letters, parking_form, timber }
import ../testing/page {
  choose_campaign, common_wording, counts, dots, download, figures, make_theme, move, numbers,
  open_csv, open_example, open_file, open_letter, press_theme, put_back, quoted, search, senders,
  status, theme_figures, toggle_tag, totals,
}
import ../testing/scenes { open_objections, open_ten_letters }

with test_tabs

const parking = "Save our parking on Alder Street."
const three_sentences = parking_form.replace(" Think again.", "")

const unsaved =
  "Moves aren't saved. They last until you open a file, go back to the example or reload."

fn heading(tab: BrowserTab) -> Text { tab.texts(css("dialog .eyebrow")).join("") }

fn offered(tab: BrowserTab) -> List<Text> { tab.texts(css(".mover button")) }

fn open_with_parking_tagged() -> BrowserTab {
  tab = open_objections(nine_letters)
  make_theme(tab, "Parking")
  toggle_tag(tab, ".remark", parking, "Parking")
  tab
}

test "a single voice is moved from its whole letter, which stays open" {
  set_time_limit(120s)
  tab = open_with_parking_tagged()
  expect figures(tab, "group") == ["3/3/1", "3/3/2", "3/3/3"]
    and totals(tab) == "9 submissions, 9 people, 6 distinct texts"
  expect theme_figures(tab)[0] == "Parking 4/4/3"
  open_letter(tab, 7)
  expect offered(tab) == ["Move to a campaign"] and tab.texts(css(".mover p")) == [unsaved]
  tab.click("Move to a campaign")
  expect tab.texts(role(:menuitem))
    == ["Campaign 1 “Keep the buses on Alder Street.”", "Campaign 2 “{parking}”"]
  tab.click(role(:menuitem, "Campaign 2 “{parking}”"))
  expect heading(tab) == "Submission 7 · Campaign 2, by hand"
  expect offered(tab) == ["Put back"] and tab.texts(css(".mover p")) == [unsaved]
  expect tab.texts(css("dialog mark")) == [timber]
  tab.click("Close")
  expect figures(tab, "group") == ["3/3/1", "4/4/3", "2/2/2"]
    and totals(tab) == "9 submissions, 9 people, 6 distinct texts"
  expect [1, 2, 3].map(disc => dots(tab, disc, "counted")) == [3, 4, 2]
  expect theme_figures(tab)[0] == "Parking 4/4/3"
  open_letter(tab, 4)
  expect heading(tab) == "Submission 4 · Campaign 2" and offered(tab) == []
}

test "the campaign's letters are quoted against its new common wording" {
  set_time_limit(120s)
  tab = open_with_parking_tagged()
  tab.click("Campaign 2")
  expect theme_figures(tab)[0] == "Parking 3/3/2" and common_wording(tab) == parking_form
  expect tab.count(css(".moved")) == 0
  tab.click("Clear filters")
  move(tab, 7, 2)
  tab.click("Campaign 2")
  expect tab.texts(css(".moved")) == ["1 submission was moved in by hand."]
  expect theme_figures(tab)[0] == "Parking 4/4/3" and common_wording(tab) == three_sentences
  for kind in ["All", "Added"] {
    tab.click(kind)
    expect senders(tab) == ["Gus Hall", "Ed Fox", "Di Eze"]
    expect quoted(tab) == [timber, "Think again.", "Think again."]
  }
}

test "a move can leave a question with no usual answer, until the letter is put back" {
  set_time_limit(120s)
  (usual, own) = (fixtures.answered(["Yes.", "No."]), "Keep the parking, please.")
  tab = open_objections([
    ("Ann Lee", usual),
    ("Bo Chan", usual),
    ("Cy Diaz", usual),
    ("Di Eze", fixtures.answered(["No.", "Yes."])),
    ("Ed Fox", fixtures.answered(["No.", "No."])),
    ("Flo Gray", own),
  ])
  expect counts(tab, "group") == "5 1"
  at_first = (senders(tab), quoted(tab))
  expect at_first == (["Flo Gray", "Ed Fox", "Di Eze"], [own, "No.", "No.", "Yes."])
  expect tab.texts(css(".original")) == ["Yes.", "Yes.", "No."].map(it => "In place of “{it}”")

  move(tab, 6, 1)
  tab.click("Campaign 1")
  expect common_wording(tab) == usual and tab.count(css(".wording li")) == 5
  expect senders(tab) == ["Flo Gray", "Di Eze"] and quoted(tab) == [own, "Yes."]
  expect tab.texts(css(".summary")) == ["Of 6 submissions, 2 added or changed something."]

  put_back(tab, 6)
  tab.click("Clear filters")
  expect (senders(tab), quoted(tab)) == at_first
}

test "a letter is moved by keyboard, and the filters and the way of counting stay" {
  set_time_limit(120s)
  tab = open_with_parking_tagged()
  move(tab, 7, 2)
  tab.click("Single voices")
  tab.click("Count people")
  tab.focus("Quotations")
  for key in ["tab", "tab", "tab", "tab", "tab", "enter"] { tab.press(key) }
  expect heading(tab) == "Submission 8 · Single voices"
  for key in ["tab", "tab", "tab", "enter", "down", "enter"] { tab.press(key) }
  expect heading(tab) == "Submission 8 · Campaign 2, by hand" and tab.is_focused("Put back")
  tab.press("enter")
  expect heading(tab) == "Submission 8 · Single voices" and tab.is_focused("Move to a campaign")
  for key in ["enter", "down", "enter", "escape"] { tab.press(key) }
  expect tab.count(role(:dialog)) == 0 and status(tab) == "Counting 1 of 9 people"
  expect tab.is_visible("Remove filter: Single voices") and senders(tab) == ["Ivy Jones"]
  expect tab.is_focused(css("#remark-8"))

  tab.click("Campaign 2")
  expect figures(tab, "group")[1] == "5/5/4" and common_wording(tab) == three_sentences
  tab.click("Changed")
  expect quoted(tab) == ["Not everyone can ride a scooter."]
  expect tab.texts(css(".original")) == ["In place of “Not everyone can ride a bike.”"]
  tab.click("Added")
  expect quoted(tab)[0] == "My knees gave out years ago."
}

test "the table and the download follow the moves, and putting all back undoes them" {
  set_time_limit(120s)
  tab = open_with_parking_tagged()
  (begun, first_download) = (tab.screen(), download(tab))
  for (number, campaign) in [(7, 2), (8, 2), (9, 1)] { move(tab, number, campaign) }
  expect figures(tab, "group") == ["4/4/2", "5/5/4", "0/0/0"]
  search(tab, "by hand")
  expect numbers(tab) == ["7", "8", "9"]
  expect tab.texts(css("#register tbody tr > :nth-child(6)"))
    == ["Campaign 2, by hand", "Campaign 2, by hand", "Campaign 1, by hand"]
  search(tab, "")
  rows = download(tab)
  expect rows[0] == first_download[0] and rows[7][10] == timber
  expect rows[1..].map(row => copy row[7]).join(" ") == "1 1 1 2 2 2 2 2 1"

  put_back(tab, 7)
  expect figures(tab, "group")[1] == "4/4/3"
  expect tab.texts(css("#remark-6 blockquote > :not(.tags)")).filter(it => it != "")
    == [parking, timber]
  for number in [9, 8] { put_back(tab, number) }
  expect tab.screen() == begun and download(tab) == first_download
  tab.click("Campaign 2")
  expect common_wording(tab) == parking_form and not tab.screen().contains("by hand")
}

test "a campaign counts its own moved submissions, and those that the filters leave out" {
  set_time_limit(120s)
  tab = open_with_parking_tagged()
  for (number, campaign) in [(7, 2), (8, 2), (9, 1)] { move(tab, number, campaign) }
  tab.click("Campaign 2")
  expect tab.texts(css(".moved")) == ["2 submissions were moved in by hand."]
  press_theme(tab, "Parking")
  expect tab.texts(css(".moved"))
    == ["2 submissions were moved in by hand. The filters leave out 1."]
}

test "the quotations stay with the sentence whose changes they show, as it's renumbered" {
  set_time_limit(120s)

  // Three of the four senders open with "Think again.", and three of six aren't most.
  opening = "Think again. {three_sentences}"
  tab = open_objections([
    ("Ann Lee", opening),
    ("Bo Chan", opening),
    ("Cy Diaz", opening.replace("bike", "bus")),
    ("Di Eze", "Think hard again. {three_sentences}"),
    ("Ed Fox", "Not everyone can ride a bike. I am 91."),
    ("Flo Gray", "Not everyone can ride a bike. My knees gave out."),
  ])
  for number in [5, 6] { move(tab, number, 1) }
  tab.click("Campaign 1")
  expect common_wording(tab) == three_sentences
  tab.click("1 changed it")
  open_letter(tab, 6)
  tab.click("Put back")
  expect common_wording(tab) == opening and quoted(tab) == ["Not everyone can ride a bus."]
  choose_campaign(tab, 1)
  expect common_wording(tab) == three_sentences and quoted(tab) == ["Not everyone can ride a bus."]
}

test "the largest campaigns are those that are largest now" {
  set_time_limit(120s)
  plans = List.filled_by(27, at => ("Sender {at}", "Plan {at / 3} please"))
  tab = open_objections([nine_letters[8]].list() + plans)
  move(tab, 1, 9)
  expect tab.texts(css(".disc small"))[6..] == ["Campaign 7", "Campaign 9", "Single voices"]
  tab.click("Read the largest campaign")
  expect tab.texts(css(".about h2")) == ["Campaign 9"]
    and totals(tab) == "4 submissions, 4 people, 2 distinct texts"
}

test "moves go when a file is opened, but not when one is refused" {
  set_time_limit(120s)
  tab = open_with_parking_tagged()
  move(tab, 7, 2)
  open_file(tab, "empty.csv", "")
  expect counts(tab, "group") == "3 4 2"
  open_file(tab, "objections.csv", fixtures.objections(nine_letters))
  expect counts(tab, "group") == "3 3 3" and theme_figures(tab)[0] == "Parking 4/4/3"
  open_letter(tab, 7)
  expect heading(tab) == "Submission 7 · Single voices"
  tab.click("Close")

  open_file(tab, "alone.csv", fixtures.objections(nine_letters[6..]))
  for number in 1..=3 {
    open_letter(tab, number)
    expect heading(tab) == "Submission {number} · Single voices" and offered(tab) == []
    tab.click("Close")
  }
}

test "leaving doesn't ask about moves" {
  set_time_limit(120s)
  tab = open_objections(nine_letters)
  move(tab, 7, 2)
  tab.reload()
  expect tab.browser_messages() == []
}

test "only campaigns of the letter's stance are offered, and none for a blank comment" {
  set_time_limit(120s)
  tab = open_ten_letters()
  open_letter(tab, 10)
  expect heading(tab) == "Submission 10 · Single voices" and offered(tab) == []
  tab.click("Close")
  open_letter(tab, 9)
  tab.click("Move to a campaign")
  expect tab.texts(role(:menuitem)) == ["Campaign 2 “{parking}”"]
  for _ in 0..2 { tab.press("escape") }

  open_file(tab, "blank.csv", fixtures.objections(nine_letters + [("Jo Kim", " ")]))
  open_letter(tab, 10)
  expect tab.is_visible("This submission has no comment.") and offered(tab) == []
}

test "the whole letter says that the same text moves with it" {
  set_time_limit(120s)
  tab = open_objections(nine_letters + [("Jo Kim", "Leave my stop where it is!")])
  open_letter(tab, 9)
  expect tab.texts(css(".mover p"))
    == ["1 other submission has the same words, and will go with it. {unsaved}"]
  choose_campaign(tab, 1)
  tab.click("Close")
  expect figures(tab, "group") == ["5/5/2", "3/3/2", "2/2/2"]
  put_back(tab, 10)
  expect figures(tab, "group") == ["3/3/1", "3/3/2", "4/4/3"]
}

test "a letter in the example is moved, on a laptop and on a phone" {
  set_time_limit(120s)
  tab = open_example()
  width = each(1280, 390)
  tab.resize(width, 800)
  tab.click("Campaign 1")
  common = common_wording(tab)
  expect totals(tab) == "1,086 submissions, 560 people, 52 distinct texts"
  tab.click("Clear filters")
  tab.click("Read submission 8, from Tess Petrov")
  tab.click("Move to a campaign")
  menu = tab.bounding_box(role(:menu))
  expect menu.x >= 0.0 and menu.x + menu.width <= F64(width)
  expect not tab.overflows_horizontally(role(:menu))
  tab.click(css("[role=menuitem] b", text: "Campaign 1"))
  expect heading(tab) == "Submission 8 · Campaign 1, by hand"
  expect not tab.overflows_horizontally(css("html, dialog"))
  tab.click("Close")
  expect totals(tab) == "3,060 submissions, 2,385 people, 1,083 distinct texts"
  tab.click("Single voices")
  expect totals(tab) == "714 submissions, 714 people, 714 distinct texts"
  tab.click("Campaign 1")
  expect totals(tab) == "1,087 submissions, 561 people, 53 distinct texts"
    and common_wording(tab) == common
  expect tab.texts(css(".summary")) == ["Of 1,087 submissions, 98 added or changed something."]
  expect not tab.overflows_horizontally(css("html"))
}

test "with 30,000 letters open, one move can reword them all" {
  set_time_limit(240s)

  // "Think again." is common by one sender.
  var file = "name,stance,comment\nGus Hall,no,{timber}\n"
  for at in 0..29_999 {
    file.add("Sender {at},no,{if at < 15_000 { parking_form } else { three_sentences }}\n")
  }

  tab = open_csv(file)
  move(tab, 1, 1)
  tab.click("Campaign 1")
  expect common_wording(tab) == three_sentences
  expect tab.texts(css(".summary")) == ["Of 30,000 submissions, 15,001 added or changed something."]
  put_back(tab, 1)
  expect tab.texts(css(".summary")) == ["Of 29,999 submissions, 0 added or changed something."]
}

test "nothing that someone does at random breaks the page, starting from a moved letter" {
  set_time_limit(120s)
  tab = open_objections(nine_letters)
  tab.click("Single voices")
  open_letter(tab, 7)
  choose_campaign(tab, 2)
  tab.run_random_steps(40)
}
