import test_tabs { BrowserTab, css }
import ../fixture { counts, open_file, open_ten_letters, status }

with test_tabs

fn columns(tab: BrowserTab) -> List<Text> {
  List.filled_by(5, at => tab.attribute("Mar {at + 1}, 2026", "aria-description") else "")
}

fn thumbs(tab: BrowserTab) -> Text { "{tab.value("From")} to {tab.value("Until")}" }

test "there's a column for each day, which follows the switch and the other charts" {
  tab = open_ten_letters()
  tab.click("Count people")
  expect columns(tab) == [
    "1 person: 1 oppose",
    "3 people: 1 support, 2 oppose",
    "2 people: 2 support",
    "0 people",
    "1 person: 1 support",
  ]
  expect tab.is_visible("No date: 1")
  expect tab.texts(css(".top, .axis small")) == ["3", "Mar 1, 2026", "Mar 5, 2026"]
  expect (tab.attribute(css(".column:nth-of-type(3) [data-stance=support]"), "style")
    else "").contains("66.66%")
  tab.click("Campaign 2")
  expect columns(tab)
    == ["0 people", "1 person: 1 support", "2 people: 2 support", "0 people", "0 people"]
  expect tab.is_visible("No date: 0")
}

test "pressing a column chooses its day and moves the slider, and pressing again clears it" {
  tab = open_ten_letters()
  tab.click("Mar 2, 2026")
  expect counts(tab, "stance") == "1 0 0 2" and thumbs(tab) == "1 to 2"
  tab.click("Mar 2, 2026")
  expect status(tab) == "Counting all 10 submissions" and thumbs(tab) == "0 to 5"
  tab.click("No date: 1")
  expect counts(tab, "stance") == "0 1 0 0" and tab.is_visible("Remove filter: No date")
}

test "the slider chooses a range, and goes back when the filter is removed" {
  tab = open_ten_letters()
  tab.type("From", "1")
  tab.type("Until", "4")
  expect status(tab) == "Counting 6 of 10 submissions"
  tab.click("Remove filter: Mar 2, 2026 to Mar 4, 2026")
  expect status(tab) == "Counting all 10 submissions" and thumbs(tab) == "0 to 5"
}

test "thumbs that are pushed together still choose a day" {
  tab = open_ten_letters()
  tab.type("From", "5")
  expect thumbs(tab) == "4 to 5" and tab.is_visible("Remove filter: Mar 5, 2026")
  tab.type("From", "0")
  expect status(tab) == "Counting all 10 submissions"
  tab.type("Until", "0")
  expect thumbs(tab) == "0 to 1" and status(tab) == "Counting 2 of 10 submissions"
}

test "a file with no dates, or with dates centuries apart, still has a chart" {
  tab = open_ten_letters()
  open_file(tab, "undated.csv", "stance,comment\nfor,Yes")
  expect tab.count(css(".column")) == 0 and tab.is_visible("No date: 1")
  open_file(tab, "typo.csv", "stance,comment,date\nfor,Yes,2026-03-01\nno,No,9999-12-31")
  expect tab.count(css(".column")) == 70 and not tab.is_visible("No date: 0")
}
