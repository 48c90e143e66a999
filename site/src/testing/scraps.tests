// Generated cells that are hard on a CSV file: full of quotes, separators, line breaks and the
// signs that start a formula.

pub table Scrap | text: Str {
  word          | "Trees"
  heading       | "Theme"
  number        | "007"
  equals        | "="
  dash          | "-"
  plus          | "+"
  at            | "@"
  mark          | "'"
  quote         | "\""
  comma         | ","
  semicolon     | ";"
  bar           | "|"
  space         | " "
  tab           | "\t"
  new_line      | "\n"
  old_line      | "\r"
  windows_line  | "\r\n"
  invisible     | "\u{feff}"
}

pub fn spelled(scraps: [Scrap]) -> Text { scraps.map(scrap => Text(scrap.text)).join("") }
