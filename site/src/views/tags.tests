import test_tabs { BoundingBox, BrowserTab, css, role, wait }
import ../testing/fixtures
import ../testing/page { make_theme, open_example, open_file, tag_all, theme_figures, toggle_tag }
import ../testing/scenes { open_objections, open_seven_letters, open_with_form_tagged }

with test_tabs

// Returns a text's sentences and their themes, in the order in which they're drawn.
fn drawn(tab: BrowserTab, within: Str) -> Text {
  tab.texts(css("{within} > :not(.tags), {within} .badge")).filter(it => it != "").join("|")
}

test "one tag covers a form letter and the same sentence elsewhere, but not a changed one" {
  tab = open_with_form_tagged()
  expect theme_figures(tab) == ["Parking 4/4/3", "Access 4/4/3", "Buses 0/0/0", "No theme 2/1/2"]
  expect tab.texts(css("[data-chart=theme] .share")) == ["57%", "57%", "0%", "29%"]
  expect tab.attribute(css("[data-chart=theme] .bar-row", showing: "Access"), "data-tip")
    == "4 submissions: 1 support, 3 oppose"
  expect drawn(tab, ".remark blockquote")
    == [
      "- Plant more trees.|Flo Gray",
      "NOT EVERYONE CAN RIDE A BIKE!|Access|So widen the sidewalks.",
      "Not everyone can ride a|bus|.",
      "My business needs a loading bay.",
      "The bus is always late.",
    ].join("|")
}

test "a sentence can have several themes, and is untagged wherever it's shown" {
  tab = open_with_form_tagged()
  toggle_tag(tab, ".remark", "NOT EVERYONE CAN RIDE A BIKE!", "Parking")
  tab.click("Read submission 4, from Cy Diaz")
  toggle_tag(tab, "dialog", "My business needs a loading bay.", "Buses")
  toggle_tag(tab, "dialog", "Save our parking on Alder Street.", "Parking")
  expect drawn(tab, "dialog .sheet")
    == [
      "Save our parking on Alder Street.",
      "The shops depend on people who drive here.|Parking",
      "Not everyone can ride a bike.|Parking|Access",
      "Think again.",
      "My business needs a loading bay.|Buses",
    ].join("|")
  tab.click("Close")
  expect theme_figures(tab) == ["Parking 5/5/4", "Access 4/4/3", "Buses 1/1/1", "No theme 2/1/2"]
  tab.click("Campaign 1")
  expect tab.texts(css(".wording .badge")) == ["Parking", "Parking", "Access"]
}

test "a signature can't be tagged, in a quotation or in the whole letter" {
  tab = open_with_form_tagged()
  expect tab.count(css(".remark:has([data-stance=mixed]) .tag-button")) == 1
  tab.click("Read submission 7, from Flo Gray")
  expect tab.attribute(css("dialog .tag-button"), "aria-label") == "Tag “- Plant more trees.”"
}

test "a sentence is tagged and untagged by keyboard, and the focus comes back to it" {
  tab = open_with_form_tagged()
  tab.focus("Quotations")
  for key in ["tab", "enter", "space", "tab", "space", "escape"] { tab.press(key) }
  expect tab.is_focused("Tag “- Plant more trees.”")
  expect tab.texts(css(".remark:has([data-stance=mixed]) .badge")) == ["Parking", "Access"]
  for key in ["enter", "space", "escape"] { tab.press(key) }
  expect tab.texts(css(".remark:has([data-stance=mixed]) .badge")) == ["Access"]
}

test "a theme can be made beside the sentence that it's for" {
  tab = open_seven_letters()
  tab.click("Tag “- Plant more trees.”")
  tab.type("Or a new theme", "Trees")
  tab.press("enter")
  expect tab.is_checked(role(:checkbox, "Trees"))
  tab.press("escape")
  expect theme_figures(tab) == ["Trees 1/1/1", "No theme 6/5/5"]
}

// Scrolls far down the example's quotations, presses a sentence's tag button there, and returns
// where that is.
fn open_picker_far_down(tab: BrowserTab) -> BoundingBox {
  tab.focus("Quotations")
  tab.scroll_by("Quotations", 0.0, 40_000.0)
  wait(1s)
  expect not tab.has_text("Quotations", "Kwame Thorne")
  list = tab.bounding_box("Quotations")
  button = tab.bounding_boxes(css(".remark .tag-button")).first_where(box => box.y > list.y + 150.0)
    else panic("the list is full of sentences")
  tab.point_at("Quotations", button.x - list.x + 5.0, button.y - list.y + 5.0)
  tab.pointer_down()
  tab.pointer_up()
  button
}

test "far down the quotations, the list stays where it was, on a laptop and on a phone" {
  set_time_limit(120s)
  tab = open_example()
  tab.resize(each(1280, 360), 740)
  for name in ["Noise", "W".repeat(60)] { make_theme(tab, name) }
  before = open_picker_far_down(tab)
  for is_tagged in [true, false] {
    for name in ["Noise", "W".repeat(60)] { tab.click(role(:checkbox, name)) }
    expect tab.texts(css(".tags:has([aria-expanded=true]) .badge")).has("Noise") == is_tagged
    expect tab.bounding_box(css(".tag-button[aria-expanded=true]")) == before
    expect not tab.overflows_horizontally(css("html"))
      and not tab.overflows_horizontally("Quotations")
  }
}

// Counts the tag buttons that start a line, in texts that all have one left edge.
fn stranded(tab: BrowserTab, within: Str) -> Int {
  edge = tab.bounding_boxes(css(within))[0].x
  tab.bounding_boxes(css("{within} .tag-button")).count(box => box.x < edge + 2.0)
}

test "no line of the example's wording or quotations starts with a tag button, at any width" {
  set_time_limit(240s)
  tab = open_example()
  tab.click("Campaign 1")
  for width in 390..=1440 by 15 {
    tab.resize(width, 800)
    expect (width, stranded(tab, ".wording .written"), stranded(tab, ".remark blockquote"))
      == (width, 0, 0)
  }
}

test "nor does one after a word that fills its line, in any script, and themes still wrap" {
  set_time_limit(120s)
  var endings = List<Text>()
  for size in 20..50 {
    for part in ["n", "街", "n-"] { endings.push("See {part.repeat(size)}!") }
  }

  tab = open_objections([("Ann Lee", endings.join("\n"))])
  for name in ["Street trees and shade", "Loading bays for the shops"] {
    make_theme(tab, name)
    tag_all(tab, "see", name)
  }

  for width in [390, 397, 1024] {
    tab.resize(width, 800)
    expect stranded(tab, ".remark blockquote") == 0 and stranded(tab, ".found .written") == 0
    expect not tab.overflows_horizontally(css(".written"))
  }
}

test "copying a quotation gives just the sender's words" {
  set_time_limit(120s)
  tab = open_with_form_tagged()
  tab.point_at(css("#remark-5 blockquote"), 1.0, 10.0)
  tab.pointer_down()
  box = tab.bounding_box(css("#remark-5 blockquote"))
  tab.point_at(css("#remark-5 blockquote"), box.width - 1.0, box.height - 10.0)
  tab.pointer_up()
  tab.press("ctrl+c")

  // `copied` only knows what the page's own code has copied.
  tab.press_in("Phrase to find", "ctrl+v")
  expect tab.value("Phrase to find") == "NOT EVERYONE CAN RIDE A BIKE! So widen the sidewalks."
}

test "with 30,000 letters open, one tag is counted for all that have its sentence" {
  set_time_limit(240s)
  var file = "name,stance,comment\n"
  for at in 0..30_000 {
    file.add(
      "Sender {at / 2},no,{fixtures.parking_form} {if at % 3 == 0 { "I live at {at}." } else { "" }}\n"
    )
  }

  tab = open_seven_letters()
  make_theme(tab, "Access")
  open_file(tab, "large.csv", file)
  tab.click("Campaign 1")
  toggle_tag(tab, ".wording", "Not everyone can ride a bike.", "Access")
  expect theme_figures(tab) == ["Access 30,000/15,000/10,001", "No theme 0/0/0"]
}
