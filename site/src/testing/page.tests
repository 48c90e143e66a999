// Drives the page as a user would, and reads back what it shows.
import csv
import test_tabs { BrowserTab, becomes_true, css, open_tab, role, wait }

// The letters are grouped in a worker, which takes a moment.
pub fn wait_for_charts(tab: BrowserTab) {
  expect becomes_true(60s, () => tab.count(css(".loading")) == 0)
}

pub fn open_example() -> BrowserTab {
  tab = open_tab("/")
  wait_for_charts(tab)
  tab
}

// Opens a file on a new page. This doesn't wait for the example, so the file has to win against it.
pub fn open_csv(file: Str, name: Str = "letters.csv") -> BrowserTab {
  tab = open_tab("/")
  open_file(tab, name, file)
  tab
}

pub fn open_file(tab: BrowserTab, name: Str, bytes: [u8]) {
  tab.add_file(name, "text/csv", bytes)
  tab.type(css(".masthead input[type=file]"), name)
  wait_for_charts(tab)
}

pub fn download(tab: BrowserTab) -> List<List<Text>> {
  tab.click("Download these")
  csv.rows(last_download(tab), ',')
}

// A browser's tabs share their downloads.
pub fn last_download(tab: BrowserTab) -> Text {
  tab.downloads().last()?.text() else panic("nothing was downloaded")
}

pub fn status(tab: BrowserTab) -> Text { tab.texts(css(".filter-bar [role=status]")).join("") }

// Returns the switch's figures, as "3 submissions, 1 person, 1 distinct text".
pub fn totals(tab: BrowserTab) -> Text { tab.texts(css(".voice .total")).join(", ") }

// Returns the figures that a chart prints beside its bars or under its discs.
pub fn counts(tab: BrowserTab, chart: Str) -> Text {
  tab.texts(css("[data-chart={chart}] .count")).join(" ")
}

// Returns each of a chart's figures by submissions, people and distinct texts, as "4/4/3".
pub fn figures(tab: BrowserTab, chart: Str) -> List<Text> {
  var by_voice = List<List<Text>>()
  for voice in ["people", "distinct texts", "submissions"] {
    tab.type("Count by", "By {voice}")
    by_voice.push(tab.texts(css("[data-chart={chart}] .count")))
  }

  List.filled_by(by_voice[0].size, at => "{by_voice[2][at]}/{by_voice[0][at]}/{by_voice[1][at]}")
}

// Returns the same for the Themes chart, with the names, as "Trees 4/4/3".
pub fn theme_figures(tab: BrowserTab) -> List<Text> {
  counted = figures(tab, "theme")
  names = tab.texts(css("[data-chart=theme] .label"))
  List.filled_by(names.size, at => "{names[at]} {counted[at]}")
}

// Counts the dots of one kind in a disc. The first disc is number 1.
pub fn dots(tab: BrowserTab, disc: Int, kind: Str) -> Int {
  var total = 0
  for nth in 1..=tab.count(css(".disc:nth-child({disc}) path")) {
    path = css(".disc:nth-child({disc}) path.{kind}:nth-of-type({nth})")
    if tab.count(path) == 1 { total += (tab.attribute(path, "d") else "").count("M") }
  }

  total
}

pub fn common_wording(tab: BrowserTab) -> Text {
  tab.texts(css(".wording .written > :not(.tags)")).join(" ")
}

pub fn quoted(tab: BrowserTab) -> List<Text> { tab.texts(css(".remark blockquote")) }

// Returns who is quoted, in the order of the list.
pub fn senders(tab: BrowserTab) -> List<Text> { tab.texts(css("figcaption > :first-child")) }

// The table waits a moment for typing to stop.
pub fn search(tab: BrowserTab, typed: Str) {
  tab.type(css("#register input[type=search]"), typed)
  wait(1s)
}

// Returns the numbers of the submissions on the table's current page.
pub fn numbers(tab: BrowserTab) -> List<Text> {
  tab.texts(css("#register tbody tr:has(button.link) > :first-child"))
}

// Opens a letter from the table. This and the next two take numbers as the page shows them.
pub fn open_letter(tab: BrowserTab, number: Int) {
  tab.click(css("#register [aria-label^=\"Read submission {number},\"]"))
}

pub fn move(tab: BrowserTab, number: Int, campaign: Int) {
  open_letter(tab, number)
  choose_campaign(tab, campaign)
  tab.click("Close")
}

pub fn put_back(tab: BrowserTab, number: Int) {
  open_letter(tab, number)
  tab.click("Put back")
  tab.click("Close")
}

pub fn choose_campaign(tab: BrowserTab, campaign: Int) {
  tab.click("Move to a campaign")
  tab.click(css("[role=menuitem] b", text: "Campaign {campaign}"))
}

pub fn make_theme(tab: BrowserTab, name: Str) {
  tab.type("New theme", name)
  tab.press_in("New theme", "enter")
}

pub fn rename_theme(tab: BrowserTab, name: Str, new_name: Str) {
  tab.click("Rename or delete {name}")
  tab.click(role(:menuitem, "Rename"))
  tab.type("New name", new_name)
  tab.press("enter")
}

pub fn delete_theme(tab: BrowserTab, name: Str) {
  tab.click("Rename or delete {name}")
  tab.click(role(:menuitem, "Delete"))
  tab.click(css("dialog button", text: "Delete"))
}

pub fn press_theme(tab: BrowserTab, name: Str) {
  tab.click(css("[data-chart=theme] .label", text: name))
}

// Ticks or unticks a theme for a sentence, in the part of the page that `within` selects.
pub fn toggle_tag(tab: BrowserTab, within: Str, sentence: Str, theme: Str) {
  tab.click(css("{within} [aria-label=\"Tag “{sentence}”\"]"))
  tab.click(role(:checkbox, theme))
  if tab.count(css(".tag-picker")) > 0 { tab.press("escape") }
}

pub fn tag_all(tab: BrowserTab, phrase: Str, theme: Str) {
  tab.type("Phrase to find", phrase)
  tab.click("Tag all")
  tab.click(role(:menuitem, theme))
}
