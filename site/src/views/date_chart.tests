import random
import test_tabs { BrowserTab, css }
import ../testing/fixtures
import ../testing/page { counts, download, open_csv, open_example, open_file, status }
import ../testing/scenes { open_ten_letters }

with test_tabs

fn columns(tab: BrowserTab) -> List<Text> {
  List.filled_by(5, at => tab.attribute("Mar {at + 1}, 2026", "aria-description") else "")
}

fn thumbs(tab: BrowserTab) -> Text { "{tab.value("From")} to {tab.value("Until")}" }

// Returns what a screen reader says for the thumbs, which is their number if they have no text.
fn announced(tab: BrowserTab) -> Text {
  ["From", "Until"]
    .map(thumb => tab.attribute(thumb, "aria-valuetext") else tab.value(thumb))
    .join(" to ")
}

test "there's a column for each day, which follows the switch and the other charts" {
  tab = open_ten_letters()
  tab.click("Count people")
  expect columns(tab) == [
    "1 person: 1 oppose",
    "3 people: 1 support, 2 oppose",
    "2 people: 2 support",
    "0 people",
    "1 person: 1 support",
  ]
  expect tab.is_visible("No date: 1")
  expect tab.texts(css(".top, .axis small")) == ["3", "Mar 1, 2026", "Mar 5, 2026"]
  expect (tab.attribute(css(".column:nth-of-type(3) [data-stance=support]"), "style")
    else "").contains("66.66%")
  tab.click("Campaign 2")
  expect columns(tab)
    == ["0 people", "1 person: 1 support", "2 people: 2 support", "0 people", "0 people"]
  expect tab.is_visible("No date: 0")
}

test "pressing a column chooses its day and moves the slider, and pressing again clears it" {
  tab = open_ten_letters()
  tab.click("Mar 2, 2026")
  expect counts(tab, "stance") == "1 0 0 2" and thumbs(tab) == "1 to 2"
  tab.click("Mar 2, 2026")
  expect status(tab) == "Counting all 10 submissions" and thumbs(tab) == "0 to 5"
  tab.click("No date: 1")
  expect counts(tab, "stance") == "0 1 0 0" and tab.is_visible("Remove filter: No date")
}

test "the slider chooses a range, and goes back when the filter is removed" {
  tab = open_ten_letters()
  tab.type("From", "1")
  tab.type("Until", "4")
  expect status(tab) == "Counting 6 of 10 submissions"
  tab.click("Remove filter: Mar 2, 2026 to Mar 4, 2026")
  expect status(tab) == "Counting all 10 submissions" and thumbs(tab) == "0 to 5"
}

test "thumbs that are pushed together still choose a day" {
  tab = open_ten_letters()
  tab.type("From", "5")
  expect thumbs(tab) == "4 to 5" and tab.is_visible("Remove filter: Mar 5, 2026")
  tab.type("From", "0")
  expect status(tab) == "Counting all 10 submissions"
  tab.type("Until", "0")
  expect thumbs(tab) == "0 to 1" and status(tab) == "Counting 2 of 10 submissions"
}

test "a file with no dates, or with dates centuries apart, still has a chart" {
  tab = open_csv("stance,comment\nfor,Yes")
  expect tab.count(css(".column")) == 0 and tab.is_visible("No date: 1")
  open_file(tab, "typo.csv", "stance,comment,date\nfor,Yes,2026-03-01\nno,No,9999-12-31")
  expect tab.count(css(".column")) == 70 and not tab.is_visible("No date: 0")
}

test "seventy days have a column each, and seventy-one have a column for every two" {
  tab = open_csv("stance,comment,date\nno,No,2026-01-01\nno,No,2026-03-11")
  expect tab.count(css(".column")) == 70 and tab.is_visible("submissions a day")
  open_file(tab, "71.csv", "stance,comment,date\nno,No,2026-01-01\nno,No,2026-03-12")
  expect tab.count(css(".column")) == 36 and tab.is_visible("submissions every 2 days")
  expect tab.attribute(css(".column:first-of-type"), "aria-label") == "Jan 1, 2026 to Jan 2, 2026"
  expect tab.attribute(css(".column:last-of-type"), "aria-label") == "Mar 12, 2026"
}

// Some write on March 1, one gives no date, and Di writes on her own day.
fn open_with_di(on_march_1: Int, day_of_di: Str) -> BrowserTab {
  rows = List.filled_by(on_march_1, at => "Sender {at},Docks,2026-03-01,oppose,No.\n").join("")
  file = "name,neighborhood,date,stance,comment\n{rows}"
    + "Ed Fox,Docks,,oppose,No.\nDi Eze,Docks,{day_of_di},oppose,Never."
  open_csv(file)
}

fn axis(tab: BrowserTab) -> Text { tab.texts(css(".axis small")).join(" to ") }

fn beside_columns(tab: BrowserTab) -> List<Text> { tab.texts(css("[data-chart=period] .small")) }

test "a date that's far off is charted under “Other dates”, which filters as “No date” does" {
  tab = open_with_di(9, "2026-08-29")
  expect tab.count(css(".column")) == 1
  expect tab.attribute("Mar 1, 2026", "aria-description") == "9 submissions: 9 oppose"
  expect beside_columns(tab) == ["Other dates: 1", "No date: 1"]
  tab.click("Other dates: 1")
  expect tab.texts(css("#register tbody tr > *"))[..3] == ["11", "Di Eze", "Aug 29, 2026"]
  expect tab.count(css("#register tbody tr")) == 1 and tab.is_visible("Remove filter: Other dates")
  expect tab.attribute("Other dates: 1", "aria-pressed") == "true"
  expect tab.attribute("No date: 1", "aria-pressed") == "false"
  tab.click("No date: 1")
  expect tab.texts(css("#register tbody tr > *"))[..3] == ["10", "Ed Fox", "No date"]
  tab.click("Other dates: 1")
  tab.click("Other dates: 1")
  expect status(tab) == "Counting all 11 submissions"
}

test "the filters and the switch change how many are under “Other dates”, but not which" {
  // By distinct texts, Di is one of two.
  tab = open_with_di(9, "2026-08-29")
  tab.click("Count distinct texts")
  expect tab.count(css(".column")) == 1 and beside_columns(tab) == ["Other dates: 1", "No date: 0"]
  tab.click("Campaign 1")
  expect tab.count(css(".column")) == 1 and beside_columns(tab) == ["Other dates: 0", "No date: 0"]
  tab.click("Single voices")
  expect tab.count(css(".column")) == 1 and beside_columns(tab) == ["Other dates: 1", "No date: 0"]
}

test "the columns reach a date that's just 180 days off, or that's more than a tenth of them" {
  (on_march_1, day) = each((9, 28), (8, 29))
  tab = open_with_di(on_march_1, "2026-08-{day}")
  expect axis(tab) == "Mar 1, 2026 to Aug {day}, 2026" and beside_columns(tab) == ["No date: 1"]
}

test "one mistyped year leaves the example with a column for each day, which the slider announces" {
  set_time_limit(120s)
  tab = open_example()
  expect beside_columns(tab).is_empty()
  var rows = download(tab)
  rows[1][4] = rows[1][4].replace("2026", "2062")
  open_file(tab, "typo.csv", fixtures.csv_of(rows))
  expect tab.count(css(".column")) == 42 and axis(tab) == "Sep 14, 2026 to Oct 25, 2026"
  expect (tab.attribute("Sep 14, 2026", "aria-description") else "").starts_with("13 submissions:")
  expect beside_columns(tab) == ["Other dates: 1"]
  expect announced(tab) == "Sep 14, 2026 to Oct 25, 2026"
  tab.press_in("From", "right")
  tab.press_in("Until", "left")
  expect announced(tab) == "Sep 15, 2026 to Oct 24, 2026"
}

type Move = from | until | column | no_date | clear

// The moves are drawn here, and made in one tab, since opening one takes seconds.
test "however days are chosen, the thumbs announce the first and the last of them" {
  set_time_limit(120s)

  // There are three days to a column, apart from the 48th, which has only two.
  tab = open_csv("stance,comment,date\nno,No,2026-03-01\nno,No,2026-07-21\nno,No,")
  var rng = random.new(1)
  for _ in 0..80 {
    // The filter bar names the days that are chosen, as one day or as a range.
    chip = tab.texts(css(".filter-bar .filter")).first() else "No date"
    chosen = if chip == "No date" { "Mar 1, 2026 to Jul 21, 2026" } else { chip }
    (first, last) = chosen.cut_text(" to ")
    expect announced(tab) == "{first} to {last else first}"
    expect tab.count(css("input[type=range]:not([aria-valuetext])")) == 0

    [low, high] = ["From", "Until"].filter_map(thumb => tab.value(thumb).to_int())
      else panic("both thumbs have numbers")
    at = [0, 48, rng.below(49), rng.below(49)][rng.below(4)]
    match Move.all[rng.below(Move.all.size)] {
      :from => tab.type("From", "{min(at, high)}")
      :until => tab.type("Until", "{max(at, low)}")
      :column => tab.click(css(".column:nth-of-type({max(at, 1)})"))
      :no_date => tab.click("No date: 1")
      :clear => if tab.is_visible("Clear filters") { tab.click("Clear filters") }
    }
  }
}
