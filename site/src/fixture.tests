// A consultation that's small enough to count by hand, for the page's tests.
//
//   #   Sender  Where  March  Stance   Letter                       Speaks for
//   1   Ann     Hill   1      oppose   the form                     its text
//   2   Bo      Hill   1      oppose   the form, signed             Bo
//   3   Cy      Docks  2      oppose   the form, and an addition    Cy, its text
//   4   Di      Docks  2      oppose   one changed, one left out    Di, its text
//   5   Ann     Hill   4      oppose   the form again               nothing
//   6   Ed      Docks  2      support  the form                     Ed, its text
//   7   Flo     Docks  3      support  the form                     Flo
//   8   Gus     Hill   3      support  the form                     Gus
//   9   Ann     Hill   5      support  a change of heart            Ann, its text
//   10  nobody  none   none   mixed    a question                   nobody's sender, its text
import csv
import test_tabs { BoundingBox, BrowserTab, becomes_true, css, open_tab, role, wait }

pub const parking_form =
  "Save our parking on Alder Street. The shops depend on people who drive here. "
    + "Not everyone can ride a bike. Think again."

pub const addition = "my  MOTHER is 91 & can't walk <b>far</b> 😡"
pub const change = "Not everyone can ride a bike in January."

pub fn ten_letters() -> Text {
  rewritten = parking_form.replace("Not everyone can ride a bike. Think again.", change)
  rows: List<List<Text>> = [
    ["Name", "Email", "Neighborhood", "Date", "Stance", "Comment"],
    ["Ann", "ann@example.org", "Hill", "2026-03-01", "oppose", parking_form],
    ["Bo", "bo@example.org", "Hill", "2026-03-01", "oppose", "{parking_form}\nBo"],
    ["Cy", "cy@example.org", "Docks", "2026-03-02", "oppose", "{parking_form} {addition}"],
    ["Di", "di@example.org", "Docks", "2026-03-02", "oppose", rewritten],
    ["Ann", "ANN@example.org", "Hill", "2026-03-04", "oppose", parking_form],
    ["Ed", "ed@example.org", "Docks", "2026-03-02", "support", parking_form],
    ["Flo", "flo@example.org", "Docks", "2026-03-03", "support", parking_form],
    ["Gus", "gus@example.org", "Hill", "2026-03-03", "support", parking_form],
    ["Ann", "ann@example.org", "Hill", "2026-03-05", "support", "I was wrong. Plant the trees."],
    ["", "", "", "", "mixed", "What will it cost?"],
  ]
  csv_of(rows)
}

pub fn csv_of(rows: [List<Text>]) -> Text {
  var writer = csv.Writer.for_programs(',')
  for row in rows { writer.write_row(row) }
  writer.take_text()
}

// The letters are grouped in a worker, which takes a moment.
pub fn wait_for_charts(tab: BrowserTab) {
  expect becomes_true(60s, () => tab.count(css(".loading")) == 0)
}

pub fn open_example() -> BrowserTab {
  tab = open_tab("/")
  wait_for_charts(tab)
  tab
}

pub fn open_file(tab: BrowserTab, name: Str, bytes: [u8]) {
  tab.add_file(name, "text/csv", bytes)
  tab.type(css(".masthead input[type=file]"), name)
  wait_for_charts(tab)
}

// This doesn't wait for the example, so the file also has to win against it.
pub fn open_ten_letters() -> BrowserTab {
  tab = open_tab("/")
  open_file(tab, "ten.csv", ten_letters())
  tab
}

pub fn download(tab: BrowserTab) -> List<List<Text>> {
  tab.click("Download these")
  csv.rows(last_download(tab), ',')
}

// A browser's tabs share their downloads.
pub fn last_download(tab: BrowserTab) -> Text {
  tab.downloads().last()?.text() else panic("nothing was downloaded")
}

// Returns the figures that a chart prints beside its bars or under its discs.
pub fn counts(tab: BrowserTab, chart: Str) -> Text {
  tab.texts(css("[data-chart={chart}] .count")).join(" ")
}

pub fn status(tab: BrowserTab) -> Text { tab.texts(css(".filter-bar [role=status]")).join("") }

// The letters of the ticket that asked for themes. Everyone lives in Docks.
//
//   #  Sender    March  Stance   Letter
//   1  Ann Lee   1      oppose   the bus is late
//   2  Ann Lee   2      oppose   the form
//   3  Bo Chan   2      oppose   the form
//   4  Cy Diaz   3      oppose   the form, and an addition
//   5  Di Eze    3      oppose   the form, with "bus" for "bike"
//   6  Ed Fox    4      support  one of the form's sentences, and one of his own
//   7  Flo Gray  4      mixed    a bullet, signed
pub fn seven_letters() -> Text {
  sent: List<List<Text>> = [
    ["Name", "Date", "Stance", "Comment"],
    ["Ann Lee", "2026-03-01", "oppose", "The bus is always late."],
    ["Ann Lee", "2026-03-02", "oppose", parking_form],
    ["Bo Chan", "2026-03-02", "oppose", parking_form],
    ["Cy Diaz", "2026-03-03", "oppose", "{parking_form} My business needs a loading bay."],
    ["Di Eze", "2026-03-03", "oppose", parking_form.replace("bike", "bus")],
    ["Ed Fox", "2026-03-04", "support", "NOT EVERYONE CAN RIDE A BIKE! So widen the sidewalks."],
    ["Flo Gray", "2026-03-04", "mixed", "- Plant more trees.\nFlo Gray"],
  ]
  csv_of(sent.map(row => row + [if row[0] == "Name" { "Neighborhood" } else { "Docks" }]))
}

pub fn open_seven_letters() -> BrowserTab {
  tab = open_tab("/")
  open_file(tab, "seven.csv", seven_letters())
  tab
}

pub const buses_form = "Keep the buses on Alder Street. Route nine is how we get to work. "
  + "A longer walk to the stop will hurt older riders."

pub const timber = "My customers cannot carry timber home without a van."

// The letters of the ticket that asked for moves. The first three are Campaign 1, the next three
// are Campaign 2, and the rest are single voices.
pub const nine_letters: List<(Text, Text)> = [
  ("Ann Lee", buses_form),
  ("Bo Chan", buses_form),
  ("Cy Diaz", buses_form),
  ("Di Eze", parking_form),
  ("Ed Fox", parking_form),
  ("Flo Gray", parking_form.replace(" Think again.", "")),
  ("Gus Hall", "Save our parking on Alder Street. {timber}"),
  ("Hal Ito", "Not everyone can ride a scooter. My knees gave out years ago."),
  ("Ivy Jones", "Leave my stop where it is."),
]

pub const opening = "I am writing about the plan."

// Two campaigns in which no two copies are the same, and then a letter that has both forms.
pub const pasted_letters: List<(Text, Text)> = [
  ("Ann Lee", "{opening} {buses_form} I sell timber."),
  ("Bo Chan", "{opening} {buses_form} My knees hurt."),
  ("Cy Diaz", "{opening} {buses_form} We moved recently."),
  ("Di Eze", "{opening} {buses_form} Mum is 91."),
  ("Ed Fox", "{opening} {parking_form} Winters are icy."),
  ("Flo Gray", "{opening} {parking_form} Nobody asked us."),
  ("Gus Hall", "{opening} {parking_form} Rents keep rising."),
  ("Hal Ito", "{opening} {buses_form} {parking_form}"),
]

pub const plea = "Please think about the people who work on this street every day."

// Returns a form letter that asks the first few of three questions, with these answers.
pub fn answered(answers: [Text]) -> Text {
  wishes = ["more parking", "a bike lane", "more trees"]
  List.filled_by(answers.size, at => "Do you want {wishes[at]}? {answers[at]} ").join("") + plea
}

// Takes names and comments. Everyone opposes, lives in Docks and wrote on one day.
pub fn objections(sent: [(Text, Text)]) -> Text {
  var rows: List<List<Text>> = [["Name", "Neighborhood", "Date", "Stance", "Comment"]]
  for (name, comment) in sent { rows.push([name, "Docks", "2026-03-02", "oppose", comment]) }
  csv_of(rows)
}

pub fn open_objections(sent: [(Text, Text)]) -> BrowserTab {
  tab = open_tab("/")
  open_file(tab, "objections.csv", objections(sent))
  tab
}

// Opens a letter from the table. This and the next two take numbers as the page shows them.
pub fn open_letter(tab: BrowserTab, number: Int) {
  tab.click(css("#register [aria-label^=\"Read submission {number},\"]"))
}

pub fn move(tab: BrowserTab, number: Int, campaign: Int) {
  open_letter(tab, number)
  choose_campaign(tab, campaign)
  tab.click("Close")
}

pub fn put_back(tab: BrowserTab, number: Int) {
  open_letter(tab, number)
  tab.click("Put back")
  tab.click("Close")
}

pub fn choose_campaign(tab: BrowserTab, campaign: Int) {
  tab.click("Move to a campaign")
  tab.click(css("[role=menuitem] b", text: "Campaign {campaign}"))
}

pub fn make_theme(tab: BrowserTab, name: Str) {
  tab.type("New theme", name)
  tab.press_in("New theme", "enter")
}

pub fn rename_theme(tab: BrowserTab, name: Str, new_name: Str) {
  tab.click("Rename or delete {name}")
  tab.click(role(:menuitem, "Rename"))
  tab.type("New name", new_name)
  tab.press("enter")
}

pub fn delete_theme(tab: BrowserTab, name: Str) {
  tab.click("Rename or delete {name}")
  tab.click(role(:menuitem, "Delete"))
  tab.click(css("dialog button", text: "Delete"))
}

pub fn press_theme(tab: BrowserTab, name: Str) {
  tab.click(css("[data-chart=theme] .label", text: name))
}

// Returns each bar of the Themes chart by submissions, people and distinct texts, as "Trees 4/4/3".
pub fn theme_figures(tab: BrowserTab) -> List<Text> {
  counted = figures(tab, "theme")
  names = tab.texts(css("[data-chart=theme] .label"))
  List.filled_by(names.size, at => "{names[at]} {counted[at]}")
}

// Returns the same for any chart, without the names.
pub fn figures(tab: BrowserTab, chart: Str) -> List<Text> {
  var by_voice = List<List<Text>>()
  for voice in ["people", "distinct texts", "submissions"] {
    tab.type("Count by", "By {voice}")
    by_voice.push(tab.texts(css("[data-chart={chart}] .count")))
  }

  List.filled_by(by_voice[0].size, at => "{by_voice[2][at]}/{by_voice[0][at]}/{by_voice[1][at]}")
}

// Ticks or unticks a theme for a sentence, in the part of the page that `within` selects.
pub fn toggle_tag(tab: BrowserTab, within: Str, sentence: Str, theme: Str) {
  tab.click(css("{within} [aria-label=\"Tag “{sentence}”\"]"))
  tab.click(role(:checkbox, theme))
  if tab.count(css(".tag-picker")) > 0 { tab.press("escape") }
}

// The ticket's first case: the form's first two sentences are Parking, and its third is Access.
pub fn open_with_form_tagged() -> BrowserTab {
  tab = open_seven_letters()
  for name in ["Parking", "Access", "Buses"] { make_theme(tab, name) }
  tab.click("Campaign 1")
  toggle_tag(tab, ".wording", "Save our parking on Alder Street.", "Parking")
  toggle_tag(tab, ".wording", "The shops depend on people who drive here.", "Parking")
  toggle_tag(tab, ".wording", "Not everyone can ride a bike.", "Access")
  tab.click("Clear filters")
  tab
}

pub fn tag_all(tab: BrowserTab, phrase: Str, theme: Str) {
  tab.type("Phrase to find", phrase)
  tab.click("Tag all")
  tab.click(role(:menuitem, theme))
}

// Its second case: the two sentences about the bus are Buses.
pub fn open_with_buses_tagged() -> BrowserTab {
  tab = open_with_form_tagged()
  tag_all(tab, "bus", "Buses")
  tab
}

// Its fourth and fifth: Flo's sentence is Trees, Buses is renamed, and Noise has no tags.
pub fn open_with_five_themes() -> BrowserTab {
  tab = open_with_buses_tagged()
  for name in ["Trees", "Noise"] { make_theme(tab, name) }
  toggle_tag(tab, ".remark", "- Plant more trees.", "Trees")
  rename_theme(tab, "Buses", "Bus service")
  tab
}

// Scrolls far down the example's quotations, presses a sentence's tag button there, and returns
// where that is.
pub fn open_picker_far_down(tab: BrowserTab) -> BoundingBox {
  tab.focus("Quotations")
  tab.scroll_by("Quotations", 0.0, 40_000.0)
  wait(1s)
  expect not tab.has_text("Quotations", "Kwame Thorne")
  list = tab.bounding_box("Quotations")
  button = tab.bounding_boxes(css(".remark .tag-button")).first_where(box => box.y > list.y + 150.0)
    else panic("the list is full of sentences")
  tab.point_at("Quotations", button.x - list.x + 5.0, button.y - list.y + 5.0)
  tab.pointer_down()
  tab.pointer_up()
  button
}

pub fn dots(tab: BrowserTab, disc: Int, kind: Str) -> Int {
  var total = 0
  for nth in 1..=tab.count(css(".disc:nth-child({disc}) path")) {
    path = css(".disc:nth-child({disc}) path.{kind}:nth-of-type({nth})")
    if tab.count(path) == 1 { total += (tab.attribute(path, "d") else "").count("M") }
  }

  total
}
