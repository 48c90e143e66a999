import csv
import test_tabs { BrowserTab, css }
import ../testing/fixtures
import ../testing/page {
  delete_theme, last_download, make_theme, open_file, press_theme, rename_theme, status, tag_all,
  theme_figures, toggle_tag, wait_for_charts,
}
import ../testing/scenes { open_seven_letters, open_with_five_themes }

with test_tabs

const five_figures: List<Text> = [
  "Parking 4/4/3", "Access 4/4/3", "Bus service 2/2/2", "Trees 1/1/1", "Noise 0/0/0",
  "No theme 0/0/0",
]

fn save(tab: BrowserTab) -> Text {
  tab.click("Save themes")
  last_download(tab)
}

fn load(tab: BrowserTab, bytes: [u8]) {
  tab.add_file("themes.csv", "text/csv", bytes)
  tab.type(css(".keeping input[type=file]"), "themes.csv")
}

fn notes(tab: BrowserTab) -> List<Text> { tab.texts(css(".keeping p, .keeping .alert span")) }

// A test's tab always agrees to leave.
fn asks_at_reload(tab: BrowserTab) -> Bool {
  before = tab.browser_messages().size
  tab.reload()
  tab.browser_messages()[before..] == ["Leave site?"]
}

test "saved themes come back on a fresh page, and loading them again changes nothing" {
  set_time_limit(120s)
  tab = open_with_five_themes()
  expect theme_figures(tab) == five_figures
  file = save(tab)
  expect csv.rows(file, ',').map(row => row.join("|")) == [
    "Theme|Sentence",
    "Parking|Save our parking on Alder Street.",
    "Parking|The shops depend on people who drive here.",
    "Access|Not everyone can ride a bike.",
    "Bus service|The bus is always late.",
    "Bus service|Not everyone can ride a bus.",
    "Trees|'- Plant more trees.",
    "Noise|",
  ]
  expect not asks_at_reload(tab)
  open_file(tab, "seven.csv", fixtures.seven_letters())
  expect theme_figures(tab) == ["No theme 7/6/6"]
  for added in ["5 themes and 6 tags", "0 themes and 0 tags"] {
    load(tab, file)
    expect notes(tab) == ["themes.csv added {added}."]
    expect theme_figures(tab) == five_figures
  }

  load(tab, "Theme,Sentence\nCost,Think again.\n,So widen the sidewalks.")
  expect notes(tab) == ["themes.csv wasn't loaded. Row 3 has no theme."]
  load(tab, [0x89, 0xff, 0xfe])
  expect tab.has_text(css(".keeping .alert"), "It isn't UTF-8 text.")
  tab.click("Dismiss")
  expect notes(tab).is_empty() and theme_figures(tab) == five_figures
  expect not asks_at_reload(tab) and tab.stored_keys(:local).is_empty()
}

fn as_themes(responses: Str) -> Text {
  responses.replace("Stance,Comment", "Theme,Sentence").replace("oppose", "Cars")
}

test "a stray quotation mark is placed by its line among responses, and by its row among themes" {
  file = "Stance,Comment\noppose,\"One.\nTwo.\"\noppose,\"Three.\n"
  tab = open_seven_letters()
  open_file(tab, "stray.csv", file)
  load(tab, as_themes(file))
  expect tab.texts(css(".alert span")) == [
    "stray.csv wasn't opened. Line 4 isn't valid CSV. Look there for a stray quotation mark.",
    "themes.csv wasn't loaded. Row 3 isn't valid CSV. Look there for a stray quotation mark.",
  ]
}

test "one row with a blank cell too many is refused among responses, but not among themes" {
  file = "Stance,Comment\noppose,One.\noppose,Two.,\n"
  tab = open_seven_letters()
  open_file(tab, "long.csv", file)
  load(tab, as_themes(file))
  expect tab.texts(css(".alert span")) == [
    "long.csv wasn't opened. Row 3 has more cells than there are headings. Put its comment in quotes.",
  ]
  expect notes(tab)[0] == "themes.csv added 1 theme and 2 tags."
}

type Change = nothing | undone | made | renamed | deleted | tagged | untagged | merged

test "leaving asks first just if the themes or tags differ from those that were saved" {
  set_time_limit(120s)
  change = each(Change.all)
  tab = open_seven_letters()
  load(tab, "Theme,Sentence\nTrees,Plant more trees")
  match change {
    :nothing => {}
    :undone => for _ in 0..2 { toggle_tag(tab, ".remark", "- Plant more trees.", "Trees") }
    :made => make_theme(tab, "Noise")
    :renamed => rename_theme(tab, "Trees", "TREES")
    :deleted => delete_theme(tab, "Trees")
    :tagged => toggle_tag(tab, ".remark", "So widen the sidewalks.", "Trees")
    :untagged => toggle_tag(tab, ".remark", "- Plant more trees.", "Trees")
    :merged => load(tab, "Theme,Sentence\nNoise,")
  }

  is_unsaved = change is not :nothing | :undone
  expect tab.is_visible("Unsaved changes") == is_unsaved and asks_at_reload(tab) == is_unsaved
}

test "themes stay for the example, with the sentences that aren't in it" {
  set_time_limit(120s)
  tab = open_with_five_themes()
  press_theme(tab, "Trees")
  tab.click("Back to the example")
  wait_for_charts(tab)
  figures = theme_figures(tab)
  expect figures[0] == "Parking 1,086/560/52" and figures[5] == "No theme 1,974/1,825/1,031"
  expect notes(tab) == ["5 tagged sentences aren't in this file. They're still kept and saved."]
  expect csv.rows(save(tab), ',').size == 8

  tab.click("Campaign 1")
  spaces = "The redesign would remove 84 spaces that residents and visitors use every day."
  toggle_tag(tab, ".wording", spaces, "Parking")
  tab.click("Clear filters")
  tag_all(tab, "rain gardens", "Trees")
  expect tab.is_visible("64 sentences")
  tagged = theme_figures(tab)
  expect tagged[0] == "Parking 1,143/615/58" and tagged[3] == "Trees 69/67/67"
  tab.click(css(".label", text: "Support"))
  expect theme_figures(tab)[0] == "Parking 57/55/6"

  tab.click("Clear filters")
  press_theme(tab, "Trees")
  expect status(tab) == "Counting 69 of 3,060 submissions"
  expect tab.count(css(".badge", text: "Trees")) > 0
  delete_theme(tab, "Trees")
  expect status(tab) == "Counting all 3,060 submissions"
  expect tab.texts(css("[data-chart=theme] .label"))
    == ["Parking", "Access", "Bus service", "Noise", "No theme"]
  expect tab.count(css(".badge", text: "Trees")) == 0 and not save(tab).contains("Trees")
}
