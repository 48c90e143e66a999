// The sets of letters that several files' tests share.
import csv

pub const parking_form =
  "Save our parking on Alder Street. The shops depend on people who drive here. "
    + "Not everyone can ride a bike. Think again."

pub const buses_form = "Keep the buses on Alder Street. Route nine is how we get to work. "
  + "A longer walk to the stop will hurt older riders."

// These are what Cy adds and what Di writes instead, in the ten letters.
pub const addition = "my  MOTHER is 91 & can't walk <b>far</b> 😡"
pub const change = "Not everyone can ride a bike in January."

// A consultation that's small enough to count by hand. Its form is the one about parking.
//
//   #   Sender  Where  March  Stance   Letter                       Speaks for
//   1   Ann     Hill   1      oppose   the form                     its text
//   2   Bo      Hill   1      oppose   the form, signed             Bo
//   3   Cy      Docks  2      oppose   the form, and an addition    Cy, its text
//   4   Di      Docks  2      oppose   one changed, one left out    Di, its text
//   5   Ann     Hill   4      oppose   the form again               nothing
//   6   Ed      Docks  2      support  the form                     Ed, its text
//   7   Flo     Docks  3      support  the form                     Flo
//   8   Gus     Hill   3      support  the form                     Gus
//   9   Ann     Hill   5      support  a change of heart            Ann, its text
//   10  nobody  none   none   mixed    a question                   nobody's sender, its text
pub fn ten_letters() -> Text {
  rewritten = parking_form.replace("Not everyone can ride a bike. Think again.", change)
  rows: List<List<Text>> = [
    ["Name", "Email", "Neighborhood", "Date", "Stance", "Comment"],
    ["Ann", "ann@example.org", "Hill", "2026-03-01", "oppose", parking_form],
    ["Bo", "bo@example.org", "Hill", "2026-03-01", "oppose", "{parking_form}\nBo"],
    ["Cy", "cy@example.org", "Docks", "2026-03-02", "oppose", "{parking_form} {addition}"],
    ["Di", "di@example.org", "Docks", "2026-03-02", "oppose", rewritten],
    ["Ann", "ANN@example.org", "Hill", "2026-03-04", "oppose", parking_form],
    ["Ed", "ed@example.org", "Docks", "2026-03-02", "support", parking_form],
    ["Flo", "flo@example.org", "Docks", "2026-03-03", "support", parking_form],
    ["Gus", "gus@example.org", "Hill", "2026-03-03", "support", parking_form],
    ["Ann", "ann@example.org", "Hill", "2026-03-05", "support", "I was wrong. Plant the trees."],
    ["", "", "", "", "mixed", "What will it cost?"],
  ]
  csv_of(rows)
}

// Letters to tag with themes. The form is the one about parking, and everyone lives in Docks.
//
//   #  Sender    March  Stance   Letter
//   1  Ann Lee   1      oppose   the bus is late
//   2  Ann Lee   2      oppose   the form
//   3  Bo Chan   2      oppose   the form
//   4  Cy Diaz   3      oppose   the form, and an addition
//   5  Di Eze    3      oppose   the form, with "bus" for "bike"
//   6  Ed Fox    4      support  one of the form's sentences, and one of his own
//   7  Flo Gray  4      mixed    a bullet, signed
pub fn seven_letters() -> Text {
  sent: List<List<Text>> = [
    ["Name", "Date", "Stance", "Comment"],
    ["Ann Lee", "2026-03-01", "oppose", "The bus is always late."],
    ["Ann Lee", "2026-03-02", "oppose", parking_form],
    ["Bo Chan", "2026-03-02", "oppose", parking_form],
    ["Cy Diaz", "2026-03-03", "oppose", "{parking_form} My business needs a loading bay."],
    ["Di Eze", "2026-03-03", "oppose", parking_form.replace("bike", "bus")],
    ["Ed Fox", "2026-03-04", "support", "NOT EVERYONE CAN RIDE A BIKE! So widen the sidewalks."],
    ["Flo Gray", "2026-03-04", "mixed", "- Plant more trees.\nFlo Gray"],
  ]
  csv_of(sent.map(row => row + [if row[0] == "Name" { "Neighborhood" } else { "Docks" }]))
}

pub const timber = "My customers cannot carry timber home without a van."

// Letters to move by hand. The first three are Campaign 1, the next three are Campaign 2, and the
// rest are single voices.
pub const nine_letters: List<(Text, Text)> = [
  ("Ann Lee", buses_form),
  ("Bo Chan", buses_form),
  ("Cy Diaz", buses_form),
  ("Di Eze", parking_form),
  ("Ed Fox", parking_form),
  ("Flo Gray", parking_form.replace(" Think again.", "")),
  ("Gus Hall", "Save our parking on Alder Street. {timber}"),
  ("Hal Ito", "Not everyone can ride a scooter. My knees gave out years ago."),
  ("Ivy Jones", "Leave my stop where it is."),
]

pub const opening = "I am writing about the plan."

// Two campaigns in which no two copies are the same, and then a letter that has both forms.
pub const pasted_letters: List<(Text, Text)> = [
  ("Ann Lee", "{opening} {buses_form} I sell timber."),
  ("Bo Chan", "{opening} {buses_form} My knees hurt."),
  ("Cy Diaz", "{opening} {buses_form} We moved recently."),
  ("Di Eze", "{opening} {buses_form} Mum is 91."),
  ("Ed Fox", "{opening} {parking_form} Winters are icy."),
  ("Flo Gray", "{opening} {parking_form} Nobody asked us."),
  ("Gus Hall", "{opening} {parking_form} Rents keep rising."),
  ("Hal Ito", "{opening} {buses_form} {parking_form}"),
]

pub const plea = "Please think about the people who work on this street every day."

// Returns a form letter that asks the first few of three questions, with these answers.
pub fn answered(answers: [Text]) -> Text {
  wishes = ["more parking", "a bike lane", "more trees"]
  List.filled_by(answers.size, at => "Do you want {wishes[at]}? {answers[at]} ").join("") + plea
}

// Takes names and comments. Everyone opposes, lives in Docks and wrote on one day.
pub fn objections(sent: [(Text, Text)]) -> Text {
  var rows: List<List<Text>> = [["Name", "Neighborhood", "Date", "Stance", "Comment"]]
  for (name, comment) in sent { rows.push([name, "Docks", "2026-03-02", "oppose", comment]) }
  csv_of(rows)
}

pub fn csv_of(rows: [List<Text>]) -> Text {
  var writer = csv.Writer.for_programs(',')
  for row in rows { writer.write_row(row) }
  writer.take_text()
}
