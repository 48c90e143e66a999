// The pages that tests start from, each with one of the fixtures open.
import test_tabs { BrowserTab }
import ./fixtures
import ./page { make_theme, open_csv, rename_theme, tag_all, toggle_tag }

pub fn open_ten_letters() -> BrowserTab { open_csv(fixtures.ten_letters(), name: "ten.csv") }

pub fn open_seven_letters() -> BrowserTab { open_csv(fixtures.seven_letters()) }

pub fn open_objections(sent: [(Text, Text)]) -> BrowserTab { open_csv(fixtures.objections(sent)) }

// Opens the seven letters with three themes. The form's first two sentences are Parking, its third
// is Access, and nothing is Buses yet.
pub fn open_with_form_tagged() -> BrowserTab {
  tab = open_seven_letters()
  for name in ["Parking", "Access", "Buses"] { make_theme(tab, name) }
  tab.click("Campaign 1")
  toggle_tag(tab, ".wording", "Save our parking on Alder Street.", "Parking")
  toggle_tag(tab, ".wording", "The shops depend on people who drive here.", "Parking")
  toggle_tag(tab, ".wording", "Not everyone can ride a bike.", "Access")
  tab.click("Clear filters")
  tab
}

// Goes on from there to tag the two sentences about the bus as Buses.
pub fn open_with_buses_tagged() -> BrowserTab {
  tab = open_with_form_tagged()
  tag_all(tab, "bus", "Buses")
  tab
}

// Goes on again: Flo's sentence is Trees, Buses is renamed “Bus service”, and Noise has no tags.
pub fn open_with_five_themes() -> BrowserTab {
  tab = open_with_buses_tagged()
  for name in ["Trees", "Noise"] { make_theme(tab, name) }
  toggle_tag(tab, ".remark", "- Plant more trees.", "Trees")
  rename_theme(tab, "Buses", "Bus service")
  tab
}
