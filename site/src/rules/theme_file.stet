// Writes themes and their tags to a CSV file, and reads them from one, whole or not at all.
import csv
import ./sentences
import ./sheets { Row }
import ./themes { BadName, Theme, Themes }
import ./words

const headings: List<Text> = ["Theme", "Sentence"]

// Rows are numbered as a spreadsheet shows them.
pub type Problem =
  | no_column(heading: Text)
  | not_csv(row: Int)
  | extra_cells(row: Int)
  | bad_name(row: Int, why: BadName)

pub fn write(themes: Themes) -> Text {
  claim result.strip_prefix(sheets.byte_order_mark) is some(file)
    and csv.is_written_table(file, table_of(themes), ',', true)

  sheets.write(table_of(themes))
}

fn table_of(themes: Themes) -> List<List<Text>> {
  claim result.size > 0 and result[0] == headings and every line in result { line.size == 2 }

  // Every theme and every tag has a line, and there's no other.
  claim every theme in themes.list {
    (if theme.tags.is_empty() { result[1..].has([theme.name, ""]) })
      and every _, sentence in theme.tags { result[1..].has([theme.name, sentence]) }
  }

  claim every line in result[1..] {
    any theme in themes.list { is_line_of(line, theme) }
  }

  [headings].list() + themes.list.flat_map(theme => lines_of(theme))
}

spec fn is_line_of(line: [Text], theme: Theme) -> Bool {
  line.size == 2
    and line[0] == theme.name
    and if theme.tags.is_empty() {
      line[1] == ""
    } else {
      any _, sentence in theme.tags { line[1] == sentence }
    }
}

fn lines_of(theme: Theme) -> List<List<Text>> {
  claim every line in result { is_line_of(line, theme) }
  claim if theme.tags.is_empty() { result.has([theme.name, ""]) }
  claim every _, sentence in theme.tags { result.has([theme.name, sentence]) }

  if theme.tags.is_empty() { return [[theme.name, ""]] }
  theme.tags.map((_, sentence) => [theme.name, sentence])
}

// Returns the file's themes by themselves, so that a refusal can't leave anyone's half changed.
pub fn read(file: Str) -> Themes fails Problem {
  separator = sheets.separator_of(file, row => headings.all(it => place_of(it, row) is not none))
  var rows = sheets.read(file, separator) catch error { fail Problem.not_csv(error.row) }
  rows.retain(row => not row.cells.all(cell => cell.is_blank()))
  first = rows.first()?.cells else []
  names_at = place_of(headings[0], first) else fail Problem.no_column(headings[0])
  sentences_at = place_of(headings[1], first) else fail Problem.no_column(headings[1])
  var found = Themes()
  for Row { number, cells } in rows[1..] {
    // A comma outside quotes would otherwise cut a sentence short.
    if not cells[min(first.size, cells.size)..].all(cell => cell.is_blank()) {
      fail Problem.extra_cells(number)
    }

    id = found.find_or_make(cell_at(cells, names_at)) catch why {
      fail Problem.bad_name(number, why)
    }

    sentence = cell_at(cells, sentences_at)
    if not sentences.is_spacing(sentence) { found.tag(id, sentence) }
  }

  found
}

fn place_of(heading: Str, cells: [Text]) -> Int? {
  cells.find_where(cell => words.key(cell) == words.key(heading))
}

// A row may leave off its last cells.
fn cell_at(cells: [Text], place: Int) -> Text { csv.unescape_formula(cells.get(place) else "") }

pub fn Problem.explain(self) -> Text {
  match self {
    :no_column(heading) => "Its first row needs a column headed “{heading}”."
    :not_csv(row) => "Row {row} isn't valid CSV. Look there for a stray quotation mark."
    :extra_cells(row) =>
      "Row {row} has more cells than there are headings. Put its sentence in quotes."
    :bad_name(row, :blank) => "Row {row} has no theme."
    :bad_name(row, why) => "Row {row} has a name that can't be used. {why.reason}"
  }
}
