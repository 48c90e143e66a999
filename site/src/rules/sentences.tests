fn sentences(text: Str) -> List<Text> { pieces(text).filter(piece => not is_spacing(piece)) }

expect pieces(" Stop it.  Why? Please! ") == [" ", "Stop it.", "  ", "Why?", " ", "Please!", " "]
expect pieces("").is_empty()
expect sentences("He said “no.” So did I.") == ["He said “no.”", "So did I."]
expect sentences("反对。请保留。") == ["反对。", "请保留。"]

test "an abbreviation or a decimal point doesn't end a sentence" {
  expect sentences("Dr. Lee pays £2.50 a day. Why?") == ["Dr. Lee pays £2.50 a day.", "Why?"]
}

test "a short line or a blank one ends a sentence, and a wrapped line doesn't" {
  wrapped = "I have lived on this street for more than thirty years and I\r\nlove it"
  expect sentences("Dear Council,\r\n{wrapped}\r\n\r\nAnn") == ["Dear Council,", wrapped, "Ann"]
}

test "no sentence has a space at either end" (text: Text) {
  for piece in pieces(text) {
    chars = piece.char_list()
    is_trimmed = not chars[0].is_space() and not chars[chars.size - 1].is_space()
    expect is_trimmed or chars.all(c => c.is_space())
  }
}

test "a piece is spacing just if it has nothing to see" {
  expect is_spacing(each("", " \t\r\n", "\u{a0}\u{3000}", "\u{feff} "))
  expect not is_spacing(each(".", " - ", "😡\n", "\u{feff}a"))
}
