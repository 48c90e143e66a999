// Who the page counts as one person.
import csv
import test_tabs { BrowserTab, css, open_tab }
import ./fixture { counts, form, open_file }

with test_tabs

fn open_rows(rows: [Text]) -> BrowserTab {
  tab = open_tab("/")
  open_file(tab, "people.csv", rows.join("\n"))
  tab
}

fn totals(tab: BrowserTab) -> Text { tab.texts(css(".voice .total")).join(", ") }

fn warnings(tab: BrowserTab) -> List<Text> { tab.texts(css(".alert.warning")) }

fn download(tab: BrowserTab) -> List<List<Text>> {
  tab.click("Download these")
  csv.rows(tab.downloads()[0].text(), ',')
}

test "one sender can't make a campaign by typing her name and address in several ways" {
  tab = open_rows([
    "name,email,neighborhood,stance,comment",
    "Ann Lee,ann@x.org,Docks,oppose,{form}",
    "Ann  Lee,Ann Lee <ANN@x.org>,Docks,oppose,{form}",
    "ann lee,<ann@x.org>,Docks,oppose,{form}",
  ])
  expect totals(tab) == "3 submissions, 1 person, 1 distinct text"
  expect counts(tab, "group") == "3" and not tab.is_visible("Campaign 1")
  expect warnings(tab).is_empty()
  expect download(tab)[1..].map(row => "{row[1]}|{row[2]}")
    == ["Ann Lee|ann@x.org", "Ann  Lee|Ann Lee <ANN@x.org>", "ann lee|<ann@x.org>"]
}

test "spacing makes no new person or bar, and nor does a stand-in in angle brackets" {
  tab = open_rows([
    "name,email,neighborhood,stance,comment",
    "Ann Lee,,Old Town,oppose,{form}",
    "Ann  Lee,,old  town,oppose,{form}",
    "Ann Lee,Save Our Street <noreply@x.org>,Old Town,oppose,{form}",
  ])
  expect totals(tab) == "3 submissions, 1 person, 1 distinct text"
  expect counts(tab, "group") == "3" and not tab.is_visible("Campaign 1")
  expect warnings(tab).is_empty()
  expect tab.texts(css("[data-chart=neighborhood] .label")) == ["Old Town"]
  expect counts(tab, "neighborhood") == "3"

  // A tab reads each run of spaces as one.
  expect tab.texts(css("#register tbody tr > :nth-child(4)"))
    == ["Old Town", "old town", "Old Town"]
  expect download(tab)[1..].map(row => copy row[3]) == ["Old Town", "old  town", "Old Town"]
}
