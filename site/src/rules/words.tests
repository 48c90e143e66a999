test "capitals, spacing and punctuation don't make words different" {
  expect key("Don’t  CLOSE\nthe café!!") == "dont close the café"
  expect key("don't close the cafe\u{301}") == "dont close the café"
}

test "numbers, signs and emoji do" {
  expect of("£3.50, or 5% 😡") == ["£", "3", "50", "or", "5", "%", "😡"]
  expect key("The plan 👍") != key("The plan 👎")
  expect key(":)") != key(":(")
  expect key("People > cars") != key("People < cars")
  expect key("Keep ½ the spaces") != key("Keep the spaces")
}

expect of("请保留 parking") == ["请", "保", "留", "parking"]

test "a phrase is three words in a row" {
  expect phrases("we want more trees") == Set.of<Text>(["we want more", "want more trees"])
  expect phrases("no no no no").size == 1
  expect phrases("no thanks") == Set.of<Text>(["no thanks"])
  expect phrases("").size == 0
}

test "likeness is the share that two sets have in common" {
  expect percent_alike(phrases("a b c d"), phrases("a b c e")) == 50
  expect percent_alike(phrases("a b c"), phrases("a b c")) == 100
  expect percent_alike(phrases(""), phrases("")) == 0
}

// A sentence with the key of a common one isn't quoted, so a word that a key loses can hide one.
table Word | typed: Str           | plain: Str {
  article  | "A"                  | "a"
  negation | "NOT"                | "not"
  short    | "Don’t"              | "dont"
  long     | "Pedestrianisations" | "pedestrianisations"
  number   | "007"                | "007"
  accented | "Cafe\u{301}"        | "café"
  russian  | "Нет"                | "нет"
  arabic   | "لا"                 | "لا"
  hindi    | "नहीं"                | "नहीं"
  chinese  | "不"                 | "不"
  thumb    | "👎"                 | "👎"
  euro     | "€"                  | "€"
}

table Gap | between: Str {
  space   | " "
  comma   | ", "
  dash    | "—"
  line    | "\r\n"
  bracket | "\u{a0}("
}

test "a key keeps every word whole and in order, in any script and at any length" (
  drawn: List<(Word, Gap)>,
) {
  parts = drawn.list().repeat(each(1, 200)) + [(Word.negation, Gap.space)]
  text = parts.map(((word, gap)) => "{word.typed}{gap.between}").join("")
  expect key(text) == parts.map(part => Text(part.0.plain)).join(" ")
}
