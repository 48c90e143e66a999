// Writes themes and their tags to a CSV file, and reads them from one, whole or not at all.
import csv
import unicode
import ./columns
import ./csv_file { Row }
import ./sentences
import ./themes { BadName, Theme, Themes }
import ./words

const headings: List<Text> = ["Theme", "Sentence"]

// Rows are numbered as a spreadsheet shows them.
pub type Problem =
  | no_column(heading: Text)
  | not_csv(row: Int)
  | extra_cells(row: Int)
  | bad_name(row: Int, why: BadName)

pub fn write(themes: Themes) -> Text {
  claim result.strip_prefix(csv_file.byte_order_mark) is some(file)
    and csv.is_written_table(file, table_of(themes), ',', true)

  csv_file.write(table_of(themes))
}

fn table_of(themes: Themes) -> List<List<Text>> {
  claim result.size > 0 and result[0] == headings and every line in result { line.size == 2 }

  // Every theme and every tag has a line, and there's no other.
  claim every theme in themes.list {
    (if theme.tags.is_empty() { result[1..].has([theme.name, ""]) })
      and every _, sentence in theme.tags { result[1..].has([theme.name, sentence]) }
  }

  claim every line in result[1..] {
    any theme in themes.list { is_line_of(line, theme) }
  }

  [headings].list() + themes.list.flat_map(theme => lines_of(theme))
}

spec fn is_line_of(line: [Text], theme: Theme) -> Bool {
  line.size == 2
    and line[0] == theme.name
    and if theme.tags.is_empty() {
      line[1] == ""
    } else {
      any _, sentence in theme.tags { line[1] == sentence }
    }
}

fn lines_of(theme: Theme) -> List<List<Text>> {
  claim every line in result { is_line_of(line, theme) }
  claim if theme.tags.is_empty() { result.has([theme.name, ""]) }
  claim every _, sentence in theme.tags { result.has([theme.name, sentence]) }

  if theme.tags.is_empty() { return [[theme.name, ""]] }
  theme.tags.map((_, sentence) => [theme.name, sentence])
}

// Returns the file's themes by themselves, so that a refusal can't leave anyone's half changed.
pub fn read(file: Str) -> Themes fails Problem {
  var rows = csv_file.read(file, separator_of(file)) catch error { fail Problem.not_csv(error.row) }
  csv_file.drop_blank_rows(edit rows)
  first = rows.first()?.cells else []
  layout = Layout {
    names: place_of(headings[0], first) else fail Problem.no_column(headings[0]),
    sentences: place_of(headings[1], first) else fail Problem.no_column(headings[1]),
    width: first.size,
  }

  collect(rows[1..], layout)
}

// Where the two columns are, and how many headings there are.
data Layout { names: Int, sentences: Int, width: Size }

fn collect(rows: [Row], layout: Layout) -> Themes fails Problem {
  // There's a theme for each name in the rows and a tag for each sentence, and there's no other.
  claim if succeeds { are_collected(result, rows, layout) }

  var found = Themes()
  for at, row in rows {
    invariant are_collected(found, rows[..at], layout)

    if row.runs_past(layout.width) { fail Problem.extra_cells(row.number) }
    (name, sentence) = (cell_at(row.cells, layout.names), cell_at(row.cells, layout.sentences))
    add_line(edit found, name, sentence) catch why { fail Problem.bad_name(row.number, why) }
  }

  found
}

spec fn are_collected(found: Themes, rows: [Row], layout: Layout) -> Bool {
  every name: Text {
    found.has_name(name) == (any row in rows { is_name(cell_at(row.cells, layout.names), name) })
      and every key: Text {
        found.names_tag(name, key) == any row in rows {
          is_name(cell_at(row.cells, layout.names), name)
            and is_sentence(cell_at(row.cells, layout.sentences), key)
        }
      }
  }
}

spec fn is_name(cell: Str, key: Str) -> Bool { words.name_key(unicode.trim(cell)) == key }

spec fn is_sentence(cell: Str, key: Str) -> Bool {
  not sentences.is_spacing(cell) and words.sentence_key(cell) == key
}

fn add_line(edit found: Themes, typed: Str, sentence: Str) fails BadName {
  claim if succeeds {
    every name: Text {
      found.has_name(name) == (old found.has_name(name) or is_name(typed, name))
        and every key: Text {
          found.names_tag(name, key)
            == (old found.names_tag(name, key)
              or (is_name(typed, name) and is_sentence(sentence, key)))
        }
    }
  }

  id = found.find_or_make(typed)
  if not sentences.is_spacing(sentence) { found.tag(id, sentence) }
}

fn separator_of(file: Str) -> csv.Separator {
  csv_file.separator_of(file, row => headings.all(heading => place_of(heading, row) is not none))
}

fn place_of(heading: Str, cells: [Text]) -> Int? { columns.find([words.key(heading)], cells) }

// A row may leave off its last cells.
fn cell_at(cells: [Text], place: Int) -> Text { csv.unescape_formula(cells.get(place) else "") }

pub fn Problem.explain(self) -> Text {
  match self {
    :no_column(heading) => "Its first row needs a column headed “{heading}”."
    :not_csv(row) => "Row {row} isn't valid CSV. Look there for a stray quotation mark."
    :extra_cells(row) =>
      "Row {row} has more cells than there are headings. Put its sentence in quotes."
    :bad_name(row, :blank) => "Row {row} has no theme."
    :bad_name(row, why) => "Row {row} has a name that can't be used. {why.reason}"
  }
}
