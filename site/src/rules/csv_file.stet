// Reads and writes the rows of a CSV file, for the responses and for the themes alike.
import csv
import unicode
import ./words

// Rows are numbered as a spreadsheet shows them.
pub data Row { number: Int, cells: List<Text> }

pub data NotCsv { row: Int, line: Int }

// The csv package reads rows of up to this many cells, which is the most that a size can be.
pub const any_number_of_cells = 1 << 56

// Excel needs this to show accents.
pub const byte_order_mark = "\u{feff}"

pub fn read(file: Str, separator: csv.Separator) -> List<Row> fails NotCsv {
  // These are the csv package's definitions of a CSV file, and of the cells in it.
  spec content = csv.without_bom(file, true)
  spec table = csv.table_of(content, separator)
  claim if succeeds { csv.has_same_cells(result.map(row => row.cells), table) }
  claim if csv.is_table(content, separator, any_number_of_cells) { never fails }

  var reader = csv.reader(file, separator)
  var rows = List<Row>()
  while reader.next() catch error { fail NotCsv { row: reader.row_number, line: error.line } } {
    invariant rows.size <= table.size
      and csv.has_same_cells(rows.map(row => row.cells), table[..rows.size])
    invariant table[rows.size..] == csv.table_of(reader.remaining(), reader.separator_byte())
    invariant if csv.is_table(content, separator, any_number_of_cells) {
      csv.is_table(reader.remaining(), reader.separator_byte(), any_number_of_cells)
    }

    rows.push(Row { number: reader.row_number, cells: reader.row })
  }

  rows
}

// Returns the column whose heading is one of `names`, apart from capitals and punctuation. The
// names are in lower case, and the earlier ones are preferred.
pub fn place_of(names: [Str], headings: [Text]) -> Int? {
  // A column headed "Comment #" has numbers in it.
  keys = headings.map(heading => if heading.has('#') { "" } else { words.key(heading) })
  name = try names.first_where(name => keys.any(key => key == name))

  // Of those that differ only in punctuation, such as "Email?" and "E-mail", the plainest is meant.
  List
    .filled_by(headings.size, place => place)
    .filter(
      place => names.has(keys[place]) and keys[place].replace(" ", "") == name.replace(" ", "")
    )
    .min_by(place => {
      marks =
        headings[place].chars.list().count(c => not unicode.is_word_char(c) and not c.is_space())
      (marks - headings[place].count("-"), marks, keys[place] != name)
    })
}

// Punctuation in the cells can mislead a guess, so the headings have the last word.
pub fn separator_of(file: Str, are_headings: fn([Text]) -> Bool) -> csv.Separator {
  guess = csv.guess_separator(file)
  choices: List<csv.Separator> = [guess, ',', ';', '\t', '|']
  choices.first_where(separator => are_headings(first_row(file, separator))) else guess
}

// Returns the first row that has something in it, or no cells if there's none that can be read.
fn first_row(file: Str, separator: csv.Separator) -> List<Text> {
  var reader = csv.reader(file, separator)
  while reader.next() catch _ { return [] } {
    if not reader.row.all(cell => cell.is_blank()) { return reader.row }
  }

  []
}

pub fn write(table: [List<Text>]) -> Text {
  require every line in table { line.size > 0 }

  // Each line reads back as its row's cells, once any marks against formulas are taken out.
  claim result.strip_prefix(byte_order_mark) is some(file)
    and csv.is_written_table(file, table, ',', true)

  // This kind of writer stops a spreadsheet from running a stranger's comment as a formula.
  var writer = csv.Writer.for_people(',')
  for at, line in table {
    invariant writer.escapes_formulas() and writer.separator_byte() == ','
    invariant csv.is_written_table(writer.pending_text(), table[..at], ',', true)

    spec before = writer.pending_text()
    writer.write_row(line)
    proof csv.written_table_grows(writer.pending_text(), before, table, at, writer)
  }

  "{byte_order_mark}{writer.take_text()}"
}
