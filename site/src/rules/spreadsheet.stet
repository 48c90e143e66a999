// Reads submissions from a CSV file. A file is taken whole or refused whole, so that no row is ever
// dropped or misread without anyone knowing.
import csv
import time { Date, TimeOfDay }
import ./submission { Stance, Submission }
import ./words

// Rows are numbered as a spreadsheet shows them.
pub type Problem =
  | no_rows
  | no_column(Column)
  | not_csv(line: Int)
  | extra_cells(row: Int)
  | unknown_stance(row: Int, written: Text)

// Each column may have any of these headings, and the earlier ones are preferred.
pub table Column | headings: Str {
  text           | "comment, comments, text, letter, message, response"
  stance         | "stance, position, opinion"
  sender         | "name, full name, sender"
  email          | "email, e mail, email address"
  neighborhood   | "neighborhood, neighbourhood, area, ward, district"
  date           | "date, received, submitted, timestamp"
}

// `unread_dates` is how many rows had a date that couldn't be read. They're kept, as undated.
pub data Sheet { submissions: List<Submission> = [], unread_dates: Int = 0 }

pub fn read(file: Str) -> Sheet fails Problem {
  rows = rows_of(file)
  (_, headings) = rows.first() else fail Problem.no_rows
  places = Column.all.map(column => place_of(column, headings))
  for column in [Column.text, Column.stance] {
    if places[Int(column)] is none { fail Problem.no_column(column) }
  }

  if rows.size == 1 { fail Problem.no_rows }
  var sheet = Sheet {}
  for (number, cells) in rows[1..] {
    // A comma outside quotes would otherwise cut a comment short.
    if not cells[min(headings.size, cells.size)..].all(cell => cell.is_blank()) {
      fail Problem.extra_cells(number)
    }

    sheet.add(number, places.map(place => cells.get(place else cells.size) else ""))
  }

  sheet
}

// Returns each row that has anything in it, with its number.
fn rows_of(file: Str) -> List<(Int, List<Text>)> fails Problem {
  var reader = csv.reader(file, csv.guess_separator(file))
  var rows = List<(Int, List<Text>)>()
  while reader.next() catch error { fail Problem.not_csv(error.line) } {
    if not reader.row.all(cell => cell.is_blank()) { rows.push((reader.row_number, reader.row)) }
  }

  rows
}

fn place_of(column: Column, headings: [Text]) -> Int? {
  keys = headings.map(heading => words.key(heading))
  column.headings.split_text(", ").filter_map(heading => keys.find(heading)).first()
}

// `cells` are in the order of Column.
fn Sheet.add(edit self, row: Int, cells: [Text]) fails Problem {
  stated = cells[Int(Column.stance)]
  written_date = cells[Int(Column.date)].trim()
  date = Date.parse(written_date.first_bytes(10))
  if date is none and not written_date.is_empty() { @unread_dates += 1 }
  @submissions.push(Submission {
    name: cells[Int(Column.sender)],
    email: cells[Int(Column.email)],
    neighborhood: cells[Int(Column.neighborhood)],
    date,
    time_of_day: time_in(written_date),
    stance: stance_from(stated) else fail Problem.unknown_stance(row, stated),
    text: cells[Int(Column.text)],
  })
}

// Reads the time in "2026-03-09 14:05" or "2026-03-09T14:05:59Z", and ignores any zone.
fn time_in(written: Str) -> TimeOfDay? {
  clock = try written.slice(11, written.size)
  TimeOfDay.parse(clock.first_bytes(8)) else try TimeOfDay.parse(clock.first_bytes(5))
}

// A word that isn't known here is never taken as "not stated". If it were, "pour" and "contre"
// would be one stance, and their letters could be merged.
fn stance_from(written: Str) -> Stance? {
  match words.key(written).trim_prefix("strongly ") {
    "support" | "supports" | "for" | "yes" | "agree" | "in favor" | "in favour" => :support
    "oppose" | "opposes" | "opposed" | "against" | "no" | "disagree" | "object" => :oppose
    "mixed" | "neutral" | "unsure" | "not sure" | "undecided" => :mixed
    "" | "not stated" | "unstated" | "n a" => :unstated
    else => none
  }
}

pub fn Problem.explain(self) -> Text {
  match self {
    :no_rows => "It has no responses in it."
    :no_column(column) => "Its first row needs a column headed “{column.headings.cut(',').0}”."
    :not_csv(line) => "Line {line} isn't valid CSV. Look there for a stray quotation mark."
    :extra_cells(row) =>
      "Row {row} has more cells than there are headings. Put its comment in quotes."
    :unknown_stance(row, written) => {
      "Row {row} gives its stance as “{written.first_chars(40)}”. Use support, oppose or mixed, or leave it blank."
    }
  }
}
