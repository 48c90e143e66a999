import test_tabs { css, role }
import ../fixture { make_theme, open_seven_letters, press_theme, status, theme_figures }

with test_tabs

test "themes start as none, and are charted in the order made" {
  tab = open_seven_letters()
  expect theme_figures(tab) == ["No theme 7/6/6"]
  expect tab.has_text(css("[data-chart=theme]"), "The bars overlap")
  for name in ["Parking", "Access", "Buses"] { make_theme(tab, name) }
  expect theme_figures(tab) == ["Parking 0/0/0", "Access 0/0/0", "Buses 0/0/0", "No theme 7/6/6"]
  expect tab.value("New theme") == ""
}

test "a name that's refused says why, and makes nothing" {
  tab = open_seven_letters()
  make_theme(tab, "Parking")
  refusals = [
    (" park ing", "There's already a theme with that name."),
    ("no theme", "A theme can't be called “No theme”, which is the chart's last bar."),
    (
      "Cars; vans",
      "A theme's name can't have a semicolon, which separates themes in the download.",
    ),
    ("", "A theme needs a name."),
  ]
  for (name, reason) in refusals {
    make_theme(tab, name)
    expect tab.texts(css(".name-form [role=alert]")) == [Text(reason)]
  }

  expect theme_figures(tab) == ["Parking 0/0/0", "No theme 7/6/6"]
}

test "a renamed theme keeps its place and its filter" {
  tab = open_seven_letters()
  for name in ["Buses", "Trees"] { make_theme(tab, name) }
  press_theme(tab, "Buses")
  tab.click("Rename or delete Buses")
  tab.click(role(:menuitem, "Rename"))
  expect tab.value("New name") == "Buses" and tab.is_focused("New name")
  tab.type("New name", "TREES")
  tab.press("enter")
  expect tab.is_visible("There's already a theme with that name.")
  tab.type("New name", "Bus service")
  tab.press("enter")
  expect tab.count(role(:dialog)) == 0
  expect tab.texts(css("[data-chart=theme] .label")) == ["Bus service", "Trees", "No theme"]
  expect status(tab) == "Counting 0 of 7 submissions"
  tab.click("Remove filter: Bus service")
  expect status(tab) == "Counting all 7 submissions"
}

test "deleting a theme asks first, and takes off its filter but no other" {
  tab = open_seven_letters()
  for name in ["Buses", "Trees"] { make_theme(tab, name) }
  for name in ["Buses", "Trees"] { press_theme(tab, name) }
  for (answer, filters) in [("Cancel", "Buses Trees"), ("Delete", "Trees")] {
    tab.click("Rename or delete Buses")
    tab.click(role(:menuitem, "Delete"))
    tab.click(css("dialog button", text: answer))
    expect tab.texts(css(".filter")).join(" ") == filters
  }

  expect theme_figures(tab) == ["Trees 0/0/0", "No theme 7/6/6"]
}
