import test_tabs { css, role }
import ../testing/page {
  counts, dots, make_theme, numbers, press_theme, senders, status, tag_all, theme_figures, totals,
}
import ../testing/scenes { open_seven_letters, open_with_buses_tagged }

with test_tabs

test "themes start as none, and are charted in the order made" {
  tab = open_seven_letters()
  expect theme_figures(tab) == ["No theme 7/6/6"]
  expect tab.has_text(css("[data-chart=theme]"), "The bars overlap")
  for name in ["Parking", "Access", "Buses"] { make_theme(tab, name) }
  expect theme_figures(tab) == ["Parking 0/0/0", "Access 0/0/0", "Buses 0/0/0", "No theme 7/6/6"]
  expect tab.value("New theme") == ""
}

test "a name that's refused says why, and makes nothing" {
  tab = open_seven_letters()
  make_theme(tab, "Parking")
  refusals = [
    (" park ing", "There's already a theme with that name."),
    ("no theme", "A theme can't be called “No theme”, which is the chart's last bar."),
    (
      "Cars; vans",
      "A theme's name can't have a semicolon, which separates themes in the download.",
    ),
    ("", "A theme needs a name."),
  ]
  for (name, reason) in refusals {
    make_theme(tab, name)
    expect tab.texts(css(".name-form [role=alert]")) == [Text(reason)]
  }

  expect theme_figures(tab) == ["Parking 0/0/0", "No theme 7/6/6"]
}

test "a renamed theme keeps its place and its filter" {
  tab = open_seven_letters()
  for name in ["Buses", "Trees"] { make_theme(tab, name) }
  press_theme(tab, "Buses")
  tab.click("Rename or delete Buses")
  tab.click(role(:menuitem, "Rename"))
  expect tab.value("New name") == "Buses" and tab.is_focused("New name")
  tab.type("New name", "TREES")
  tab.press("enter")
  expect tab.is_visible("There's already a theme with that name.")
  tab.type("New name", "Bus service")
  tab.press("enter")
  expect tab.count(role(:dialog)) == 0
  expect tab.texts(css("[data-chart=theme] .label")) == ["Bus service", "Trees", "No theme"]
  expect status(tab) == "Counting 0 of 7 submissions"
  tab.click("Remove filter: Bus service")
  expect status(tab) == "Counting all 7 submissions"
}

test "deleting a theme asks first, and takes off its filter but no other" {
  tab = open_seven_letters()
  for name in ["Buses", "Trees"] { make_theme(tab, name) }
  for name in ["Buses", "Trees"] { press_theme(tab, name) }
  for (answer, filters) in [("Cancel", "Buses Trees"), ("Delete", "Trees")] {
    tab.click("Rename or delete Buses")
    tab.click(role(:menuitem, "Delete"))
    tab.click(css("dialog button", text: answer))
    expect tab.texts(css(".filter")).join(" ") == filters
  }

  expect theme_figures(tab) == ["Trees 0/0/0", "No theme 7/6/6"]
}

test "a person is filtered by all of their letters, and the table by each letter's own" {
  tab = open_with_buses_tagged()
  tab.click("Count people")
  press_theme(tab, "Buses")
  expect status(tab) == "Counting 2 of 6 people" and counts(tab, "group") == "2 0"
  expect counts(tab, "stance") == "0 0 0 2" and counts(tab, "neighborhood") == "2"
  expect ["1", "2", "3", "4"].map(
    day => tab.attribute("Mar {day}, 2026", "aria-description") else ""
  ) == ["0 people", "1 person: 1 oppose", "1 person: 1 oppose", "0 people"]
  expect numbers(tab) == ["1", "5"]
  expect senders(tab) == ["Di Eze", "Ann Lee"]
  expect [dots(tab, 1, "counted"), dots(tab, 1, "folded")] == [2, 0]
  expect [dots(tab, 2, "counted"), dots(tab, 2, "folded")] == [0, 1]

  // The chart ignores its own filter, and choosing several bars means any of them.
  expect counts(tab, "theme") == "4 4 2 1"
  expect tab.texts(css("[data-chart=theme] .share")) == ["67%", "67%", "33%", "17%"]
  press_theme(tab, "Access")
  expect totals(tab) == "6 submissions, 5 people, 5 distinct texts"
  tab.click("Clear filters")
  press_theme(tab, "No theme")
  expect numbers(tab) == ["7"]
}

test "a later letter doesn't withdraw an issue, and no bar outgrows its chart" {
  tab = open_with_buses_tagged()
  tab.click("Mar 2, 2026")
  expect theme_figures(tab) == ["Parking 2/2/1", "Access 2/2/1", "Buses 0/1/0", "No theme 0/0/0"]
  tab.click("Count people")
  expect tab.texts(css("[data-chart=theme] .share")) == ["100%", "100%", "50%", "0%"]

  // Now the campaign has two people who raised it, but only one submission.
  tab.click("Clear filters")
  press_theme(tab, "Buses")
  tab.click("Campaign 1")
  bar = css("[data-chart=neighborhood] .bar [data-stance=oppose]")
  expect (tab.attribute(bar, "style") else "").contains(" 100%")
}

test "a long name fits a phone, and leaves its bar room" {
  tab = open_seven_letters()
  tab.resize(360, 740)
  name = "W".repeat(60)
  make_theme(tab, name)
  tag_all(tab, "bus", name)
  expect tab.bounding_boxes(css("[data-chart=theme] .bar")).all(box => box.width > 100.0)
  expect not tab.overflows_horizontally(css("html"))
  tab.click("Rename or delete {name}")
  tab.click(role(:menuitem, "Delete"))
  expect not tab.overflows_horizontally(css("dialog"))
}
