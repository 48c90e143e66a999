import test_tabs { BrowserTab, css, wait }
import ../testing/fixtures
import ../testing/page {
  make_theme, open_csv, open_file, press_theme, senders, tag_all, theme_figures, toggle_tag,
}
import ../testing/scenes { open_with_buses_tagged }

with test_tabs

fn focused_sender(tab: BrowserTab) -> Text {
  tab.texts(css(".remark:focus-within figcaption > :first-child")).join("")
}

test "Untagged leaves the letters with something left to tag, with Added and Changed too" {
  tab = open_with_buses_tagged()
  expect senders(tab) == ["Flo Gray", "Ed Fox", "Di Eze", "Cy Diaz", "Ann Lee"]
  tab.click("Untagged")
  expect senders(tab) == ["Flo Gray", "Ed Fox", "Cy Diaz"]
  make_theme(tab, "Trees")
  tab.focus("Quotations")
  for key in ["tab", "enter", "tab", "tab", "tab", "space"] { tab.press(key) }
  expect senders(tab) == ["Ed Fox", "Cy Diaz"] and focused_sender(tab) == "Ed Fox"
  tab.press("tab")
  expect tab.is_focused("Tag “NOT EVERYONE CAN RIDE A BIKE!”")
  expect theme_figures(tab)[3..] == ["Trees 1/1/1", "No theme 0/0/0"]
  tab.click("Campaign 1")
  tab.click("Added")
  expect senders(tab) == ["Cy Diaz"]
  tab.click("Changed")
  expect senders(tab) == []
  expect tab.is_visible("No untagged sentence of that kind is left in these letters.")
  tab.click("Untagged")
  expect senders(tab) == ["Di Eze"]
}

test "under Changed, an untagged addition doesn't keep its letter listed" {
  both = "{fixtures.parking_form.replace("bike", "bus")} I am 91."
  tab = open_with_buses_tagged()
  open_file(
    tab,
    "both.csv",
    "stance,comment\n" + "no,{fixtures.parking_form}\n".repeat(3) + "no,{both}",
  )
  tab.click("Campaign 1")
  tab.click("Untagged")
  for (kind, letters) in [("All", 1), ("Added", 1), ("Changed", 0)] {
    tab.click(kind)
    expect tab.count(css(".remark")) == letters
  }
}

test "a letter that's finished in its dialog hands the focus on when that closes" {
  tab = open_with_buses_tagged()
  tab.click("Untagged")
  tab.click(css("figcaption button", text: "Cy Diaz"))
  toggle_tag(tab, "dialog", "My business needs a loading bay.", "Parking")
  tab.press("escape")
  expect senders(tab) == ["Flo Gray", "Ed Fox"] and focused_sender(tab) == "Ed Fox"
}

test "a tag that's put on elsewhere doesn't draw the focus to the quotations" {
  tab = open_with_buses_tagged()
  tab.click("Untagged")
  tab.focus("Tag “- Plant more trees.”")
  tag_all(tab, "trees", "Access")
  expect senders(tab) == ["Ed Fox", "Cy Diaz"] and tab.is_focused("Tag all")
}

test "nor does a filter, after the last letter was tagged off the list" {
  tab = open_with_buses_tagged()
  tab.click("Campaign 1")
  tab.click("Untagged")
  toggle_tag(tab, ".remark", "My business needs a loading bay.", "Parking")
  expect senders(tab) == [] and tab.is_focused("Quotations")
  tab.click("Untagged")
  press_theme(tab, "Buses")
  expect senders(tab) == ["Di Eze"] and focused_sender(tab) == ""
}

test "the list stays at the next letter when a tag takes hundreds off it, above and below" {
  set_time_limit(120s)
  var file = "name,stance,comment\n" + ",no,{fixtures.parking_form}\n".repeat(400)
  for at in 0..900 {
    file.add(
      "{at},no,{fixtures.parking_form} {if at % 3 == 0 { "Reason {at}." } else { "Too loud." }}\n"
    )
  }

  tab = open_csv(file)
  make_theme(tab, "Noise")
  tab.click("Untagged")
  tab.focus("Quotations")
  tab.scroll_by("Quotations", 0.0, 30_000.0)
  wait(1s)
  loud = senders(tab).filter_map(it => it.to_int()).filter(it => it % 3 == 2)
  sender = loud[loud.size / 2]
  expect 200 < sender < 700
  toggle_tag(tab, "#remark-{400 + sender}", "Too loud.", "Noise")
  wait(1s)
  expect tab.texts(css(".tally")) == ["300 letters"] and focused_sender(tab) == "{sender - 2}"
  expect tab.bounding_box(css(".remark:focus")).overlaps(tab.bounding_box("Quotations"))
}
