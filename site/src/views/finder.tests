import test_tabs { BrowserTab, css }
import ../testing/page { open_file, tag_all, theme_figures, toggle_tag }
import ../testing/scenes { open_with_form_tagged }

with test_tabs

fn find(tab: BrowserTab, phrase: Str) -> List<Text> {
  tab.type("Phrase to find", phrase)
  tab.texts(css(".found .written > :first-child, .found > small"))
}

test "a phrase finds each different sentence in the file, whatever the filters" {
  tab = open_with_form_tagged()
  tab.click(css(".label", text: "Mixed"))
  expect find(tab, "ride a") == [
    "Not everyone can ride a bike.",
    "4 submissions",
    "Not everyone can ride a bus.",
    "1 submission",
  ]
  expect tab.is_visible("2 sentences") and tab.texts(css(".found .badge")) == ["Access"]
  expect find(tab, "Flo Gray").is_empty() and tab.is_disabled("Tag all")
  expect tab.is_visible("No sentence has those words in a row.")
  expect find(tab, "bus")
    == ["The bus is always late.", "1 submission", "Not everyone can ride a bus.", "1 submission"]
}

test "the sentences that are found can be tagged one at a time, or all at once" {
  tab = open_with_form_tagged()
  tab.type("Phrase to find", "bus")
  toggle_tag(tab, ".found", "The bus is always late.", "Buses")
  expect theme_figures(tab)[2..] == ["Buses 1/1/1", "No theme 1/1/1"]
  tag_all(tab, "bus", "Buses")
  expect theme_figures(tab) == ["Parking 4/4/3", "Access 4/4/3", "Buses 2/2/2", "No theme 1/1/1"]
}

test "tagging them all isn't a standing search, though the tags stay for the next file" {
  tab = open_with_form_tagged()
  tag_all(tab, "bus", "Buses")
  open_file(tab, "next.csv", "stance,comment\nno,THE BUS IS ALWAYS LATE\nno,The bus is full.")
  expect theme_figures(tab) == ["Parking 0/0/0", "Access 0/0/0", "Buses 1/1/1", "No theme 1/1/1"]
}
