// Reads submissions from a CSV file. A file is taken whole or refused whole, so that no row is ever
// dropped or misread without anyone knowing.
import csv
import ./columns
import ./csv_file { Row, any_number_of_cells }
import ./report
import ./stance_words
import ./submission { Submission }
import ./timestamps

// Rows are numbered as a spreadsheet shows them.
pub type Problem =
  | no_rows
  | no_column(Column)
  | not_csv(line: Int)
  | extra_cells(row: Int)
  | unknown_stance(row: Int, written: Text)

// Each column may have any of these headings, and the earlier ones are preferred.
pub table Column | headings: Str {
  text           | "comment, comments, text, letter, message, response"
  stance         | "stance, position, opinion"
  sender         | "name, full name, sender"
  email          | "email, e mail, email address, e mail address"
  neighborhood   | "neighborhood, neighbourhood, area, ward, district"
  date           | "date, received, submitted, timestamp"
}

const needed_columns = [Column.text, Column.stance]

// A row whose date or time of day can't be read is kept without it, and is counted here.
pub data Responses {
  submissions: List<Submission> = [],
  unread_dates: Int = 0,
  unread_times: Int = 0,
  unread_columns: List<UnreadColumn> = [],
}

// A column that has something in it, but plays no part. Places are numbered from 0.
pub data UnreadColumn { place: Int, heading: Text }

pub fn read(file: Str) -> Responses fails Problem {
  // Only a row with nothing in it is passed over.
  claim if succeeds {
    rows_of(file) returns rows and is_made_of(result, filled(rows))
  }

  // Whatever is written in a response is either read, or in a column that's listed as unread.
  claim if succeeds {
    rows_of(file) returns rows and is_all_accounted_for(filled(rows), result.unread_columns)
  }

  // No row is read that a stray separator has made longer than the headings and another response.
  claim if succeeds { rows_of(file) returns rows and are_in_line(filled(rows)) }

  // A file is refused only for a fault of its own.
  claim if rows_of(file) returns rows and is_readable(filled(rows)) { never fails }

  var rows = rows_of(file)
  spec all = rows
  csv_file.drop_blank_rows(edit rows)
  prove identical(rows, filled(all))
  headings = rows.first()?.cells else fail Problem.no_rows
  places = Column.all.map(column => place_of(column, headings))
  for column in needed_columns {
    if places[Int(column)] is none { fail Problem.no_column(column) }
  }

  if rows.size == 1 { fail Problem.no_rows }
  shortest = rows[1..].map(row => row.cells.size).min() else panic("there's a response")
  var responses = Responses { unread_columns: unread_columns(rows) }
  for at, row in rows[1..] {
    invariant responses.submissions.size == at and responses.unread_columns == unread_columns(rows)
    invariant every done, submission in responses.submissions {
      is_read_from(submission, headings, rows[done + 1].cells)
    }

    invariant every done in 0..at { rows[done + 1].cells.size <= max(headings.size, shortest) }

    // Unlike in a themes file, even blank cells past the headings are taken as a stray comma's
    // work, unless every response has them.
    if row.runs_past(headings.size) or row.cells.size > max(headings.size, shortest) {
      fail Problem.extra_cells(row.number)
    }

    cells = places.map(place => as_sent(row.cells.get(place else row.cells.size) else "", headings))
    responses.add(row.number, cells)
  }

  responses
}

// Whether each row under the headings became one submission, in the same order.
spec fn is_made_of(responses: Responses, rows: [Row]) -> Bool {
  responses.submissions.size == rows.size - 1 and every at, submission in responses.submissions {
    is_read_from(submission, rows[0].cells, rows[at + 1].cells)
  }
}

spec fn is_read_from(submission: Submission, headings: [Text], cells: [Text]) -> Bool {
  submission.text == cell_in(:text, headings, cells)
    and submission.name == cell_in(:sender, headings, cells)
    and submission.email == cell_in(:email, headings, cells)
    and submission.neighborhood == cell_in(:neighborhood, headings, cells)
    and submission.stance == stance_words.read(cell_in(:stance, headings, cells))
    and fits(headings, cells)
}

spec fn is_all_accounted_for(rows: [Row], unread: [UnreadColumn]) -> Bool {
  every at in 1..rows.size {
    every place, cell in rows[at].cells {
      cell.is_blank()
        or (any column: Column { place_of(column, rows[0].cells) == place })
        or any column in unread { column.place == place }
    }
  }
}

spec fn is_readable(rows: [Row]) -> Bool {
  rows.size > 1
    and are_in_line(rows)
    and place_of(:text, rows[0].cells) is not none
    and place_of(:stance, rows[0].cells) is not none
    and every at in 1..rows.size {
      fits(rows[0].cells, rows[at].cells)
        and stance_words.read(cell_in(:stance, rows[0].cells, rows[at].cells)) is not none
    }
}

spec fn cell_in(column: Column, headings: [Text], cells: [Text]) -> Str {
  cell = if place_of(column, headings) is some(at) and 0 <= at < cells.size {
    cells[at][..]
  } else {
    ""
  }

  if headings.has(report.own_heading) { csv.unescape_formula(cell) } else { cell }
}

spec fn fits(headings: [Text], cells: [Text]) -> Bool {
  every at in headings.size..cells.size { cells[at].is_blank() }
}

// Whether every response that has more cells than the headings is no longer than any other.
spec fn are_in_line(rows: [Row]) -> Bool {
  every at in 1..rows.size {
    rows[at].cells.size <= rows[0].cells.size
      or every other in 1..rows.size { rows[at].cells.size <= rows[other].cells.size }
  }
}

spec fn filled(rows: [Row]) -> [Row] {
  rows.filter(row => any cell in row.cells { not cell.is_blank() })
}

fn rows_of(file: Str) -> List<Row> fails Problem {
  // These are the csv package's definitions of a CSV file, and of the cells in it.
  spec content = csv.without_bom(file, true)
  spec table = csv.table_of(content, separator_of(file))
  claim if succeeds { csv.has_same_cells(result.map(row => row.cells), table) }
  claim if csv.is_table(content, separator_of(file), any_number_of_cells) { never fails }

  csv_file.read(file, separator_of(file)) catch error { fail Problem.not_csv(error.line) }
}

fn separator_of(file: Str) -> csv.Separator {
  csv_file.separator_of(
    file,
    row => needed_columns.all(column => place_of(column, row) is not none),
  )
}

fn place_of(column: Column, headings: [Text]) -> Int? {
  columns.find(column.headings.split_text(", "), headings)
}

// A file that was downloaded from this page has marks against formulas, which no sender wrote.
fn as_sent(cell: Str, headings: [Text]) -> Text {
  if headings.has(report.own_heading) { csv.unescape_formula(cell) } else { cell }
}

// `rows` start with the headings.
fn unread_columns(rows: [Row]) -> List<UnreadColumn> {
  require rows.size > 0
  claim every at in 1..rows.size {
    every place, cell in rows[at].cells {
      cell.is_blank()
        or place >= rows[0].cells.size
        or (any column: Column { place_of(column, rows[0].cells) == place })
        or any column in result { column.place == place }
    }
  }

  headings = rows[0].cells
  places = Column.all.map(column => place_of(column, headings))
  List
    .filled_by(headings.size, place => UnreadColumn { place, heading: headings[place] })
    .filter(column => not places.has(column.place) and is_filled(rows[1..], column.place))
}

fn is_filled(rows: [Row], place: Int) -> Bool {
  rows.any(row => row.cells.get(place) is some(cell) and not cell.is_blank())
}

// `cells` are in the order of Column.
fn Responses.add(edit self, row: Int, cells: [Text]) fails Problem {
  stated = cells[Int(Column.stance)]
  arrival = timestamps.read(cells[Int(Column.date)])
  if arrival.unread == :date { @unread_dates += 1 }
  if arrival.unread == :time_of_day { @unread_times += 1 }
  @submissions.push(Submission {
    name: cells[Int(Column.sender)],
    email: cells[Int(Column.email)],
    neighborhood: cells[Int(Column.neighborhood)],
    date: arrival.date,
    time_of_day: arrival.time_of_day,
    utc_offset: arrival.utc_offset,
    stance: stance_words.read(stated) else fail Problem.unknown_stance(row, stated),
    text: cells[Int(Column.text)],
  })
}

pub fn Problem.explain(self) -> Text {
  match self {
    :no_rows => "It has no responses in it."
    :no_column(column) => "Its first row needs a column headed “{column.headings.cut(',').0}”."
    :not_csv(line) => "Line {line} isn't valid CSV. Look there for a stray quotation mark."
    :extra_cells(row) =>
      "Row {row} has more cells than there are headings. Put its comment in quotes."
    :unknown_stance(row, written) => {
      "Row {row} gives its stance as “{written.first_chars(40)}”. Use support, oppose or mixed, or leave it blank."
    }
  }
}
