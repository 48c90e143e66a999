// Who the page counts as one person.
import test_tabs { BrowserTab, css }
import ./testing/fixtures { parking_form }
import ./testing/page {
  counts, download, open_csv, open_example, open_file, totals, wait_for_charts,
}

with test_tabs

const website = "action@saveourstreet.example"

fn open_rows(rows: [Text]) -> BrowserTab { open_csv(rows.join("\n")) }

fn warnings(tab: BrowserTab) -> List<Text> { tab.texts(css(".alert.warning")) }

fn shares_of_people(tab: BrowserTab) -> Text { tab.texts(css(".shares span"))[2..4].join(", ") }

test "one sender can't make a campaign by typing her name and address in several ways" {
  tab = open_rows([
    "name,email,neighborhood,stance,comment",
    "Ann Lee,ann@x.org,Docks,oppose,{parking_form}",
    "Ann  Lee,Ann Lee <ANN@x.org>,Docks,oppose,{parking_form}",
    "ann lee,<ann@x.org>,Docks,oppose,{parking_form}",
  ])
  expect totals(tab) == "3 submissions, 1 person, 1 distinct text"
  expect counts(tab, "group") == "3" and not tab.is_visible("Campaign 1")
  expect warnings(tab).is_empty()
  expect download(tab)[1..].map(row => "{row[1]}|{row[2]}")
    == ["Ann Lee|ann@x.org", "Ann  Lee|Ann Lee <ANN@x.org>", "ann lee|<ann@x.org>"]
}

test "spacing makes no new person or bar, and nor does a stand-in in angle brackets" {
  tab = open_rows([
    "name,email,neighborhood,stance,comment",
    "Ann Lee,,Old Town,oppose,{parking_form}",
    "Ann  Lee,,old  town,oppose,{parking_form}",
    "Ann Lee,Save Our Street <noreply@x.org>,Old Town,oppose,{parking_form}",
  ])
  expect totals(tab) == "3 submissions, 1 person, 1 distinct text"
  expect counts(tab, "group") == "3" and not tab.is_visible("Campaign 1")
  expect warnings(tab).is_empty()
  expect tab.texts(css("[data-chart=neighborhood] .label")) == ["Old Town"]
  expect counts(tab, "neighborhood") == "3"

  // A tab reads each run of spaces as one.
  expect tab.texts(css("#register tbody tr > :nth-child(4)"))
    == ["Old Town", "old town", "Old Town"]
  expect download(tab)[1..].map(row => copy row[3]) == ["Old Town", "old  town", "Old Town"]
}

test "a couple at one address are two people, and the page says so while their file is open" {
  set_time_limit(120s)
  tab = open_rows([
    "name,email,neighborhood,date,stance,comment",
    "Ann Lee,lees@x.org,Docks,2026-03-02,support,Build it.",
    "Bo Lee,lees@x.org,Docks,2026-03-03,oppose,Keep the parking.",
    "ANN LEE,lees@x.org,Hill,2026-03-04,support,Build it soon.",
  ])
  expect totals(tab) == "3 submissions, 2 people, 3 distinct texts"
  expect shares_of_people(tab) == "50% support, 50% oppose"
  tab.click("Count people")
  expect tab.texts(css("[data-chart=neighborhood] .label")) == ["Docks", "Hill"]
  expect counts(tab, "neighborhood") == "1 1"
  expect warnings(tab) == ["1 email address is shared: lees@x.org, by 2 people."]
  tab.click("Back to the example")
  wait_for_charts(tab)
  expect warnings(tab).is_empty()
}

test "those who write from a campaign's address are people, and the nameless there are one more" {
  names = ["Ann Lee", "Bo Chan", "Cy Diaz", "", "Anonymous"]
  letters = names.map(name => "{name},{website},Docks,oppose,{parking_form}")
  tab = open_rows(["name,email,neighborhood,stance,comment", letters.join("\n")])
  expect totals(tab) == "5 submissions, 4 people, 1 distinct text"
  expect counts(tab, "group") == "5 0"
  expect warnings(tab) == ["1 email address is shared: {website}, by 4 people."]
}

test "the example's largest campaign is still there if all of it comes from one address" {
  set_time_limit(120s)
  tab = open_example()
  var rows = download(tab)
  expect rows.count(row => row[7] == "1") == 1086
  for edit row in rows {
    if row[7] == "1" { row[2] = website }
  }

  open_file(tab, "website.csv", fixtures.csv_of(rows))
  expect totals(tab) == "3,060 submissions, 2,318 people, 1,083 distinct texts"
  expect shares_of_people(tab) == "43% support, 47% oppose"
  expect counts(tab, "group") == "1,086 409 349 230 119 95 57 715"
  expect warnings(tab).last() == "1 email address is shared: {website}, by 493 people."
}

test "the warning about a long address fits a phone" {
  address = "action.for.alder.street@saveourstreetandallitsparking.example"
  tab = open_rows(["name,email,stance,comment", "Ann,{address},no,No", "Bo,{address},no,No"])
  tab.resize(360, 740)
  expect warnings(tab).size == 1 and not tab.overflows_horizontally(css("html"))
}
