// Reads and writes the rows of a CSV file, for the responses and for the themes alike.
import csv

// Rows are numbered as a spreadsheet shows them.
pub data Row { number: Int, cells: List<Text> }

pub data NotCsv { row: Int, line: Int }

// The csv package reads rows of up to this many cells, which is the most that a size can be.
pub const any_number_of_cells = 1 << 56

// This is why a file is refused before it gets as far as `read`.
pub const not_utf8 = "It isn't UTF-8 text. In Excel, save it as “CSV UTF-8”."

// Excel needs this to show accents.
pub const byte_order_mark = "\u{feff}"

pub fn read(file: Str, separator: csv.Separator) -> List<Row> fails NotCsv {
  // These are the csv package's definitions of a CSV file, and of the cells in it.
  spec content = csv.without_bom(file, true)
  spec table = csv.table_of(content, separator)
  claim if succeeds { csv.has_same_cells(result.map(row => row.cells), table) }
  claim if csv.is_table(content, separator, any_number_of_cells) { never fails }

  var reader = csv.reader(file, separator)
  var rows = List<Row>()
  while reader.next() catch error { fail NotCsv { row: reader.row_number, line: error.line } } {
    invariant rows.size <= table.size
      and csv.has_same_cells(rows.map(row => row.cells), table[..rows.size])
    invariant table[rows.size..] == csv.table_of(reader.remaining(), reader.separator_byte())
    invariant if csv.is_table(content, separator, any_number_of_cells) {
      csv.is_table(reader.remaining(), reader.separator_byte(), any_number_of_cells)
    }

    rows.push(Row { number: reader.row_number, cells: reader.row })
  }

  rows
}

pub fn drop_blank_rows(edit rows: List<Row>) { rows.retain(row => not are_blank(row.cells)) }

// A comma outside quotes would cut a cell short, and push something past the last heading.
pub fn Row.runs_past(self, headings: Size) -> Bool {
  not are_blank(@cells[min(headings, @cells.size)..])
}

fn are_blank(cells: [Text]) -> Bool { cells.all(cell => cell.is_blank()) }

// Punctuation in the cells can mislead a guess, so the headings have the last word.
pub fn separator_of(file: Str, are_headings: fn([Text]) -> Bool) -> csv.Separator {
  guess = csv.guess_separator(file)
  choices: List<csv.Separator> = [guess, ',', ';', '\t', '|']
  choices.first_where(separator => are_headings(first_row(file, separator))) else guess
}

// Returns the first row that has something in it, or no cells if there's none that can be read.
fn first_row(file: Str, separator: csv.Separator) -> List<Text> {
  var reader = csv.reader(file, separator)
  while reader.next() catch _ { return [] } {
    if not are_blank(reader.row) { return reader.row }
  }

  []
}

pub fn write(table: [List<Text>]) -> Text {
  require every line in table { line.size > 0 }

  // Each line reads back as its row's cells, once any marks against formulas are taken out.
  claim result.strip_prefix(byte_order_mark) is some(file)
    and csv.is_written_table(file, table, ',', true)

  // This kind of writer stops a spreadsheet from running a stranger's comment as a formula.
  var writer = csv.Writer.for_people(',')
  for at, line in table {
    invariant writer.escapes_formulas() and writer.separator_byte() == ','
    invariant csv.is_written_table(writer.pending_text(), table[..at], ',', true)

    spec before = writer.pending_text()
    writer.write_row(line)
    proof csv.written_table_grows(writer.pending_text(), before, table, at, writer)
  }

  "{byte_order_mark}{writer.take_text()}"
}
