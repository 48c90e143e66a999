import ./response_file { Problem }

test "every word for a stance is read as that stance, and never as its opposite" {
  (stance, spellings) = each(
    (Stance.support, "Support|supports|FOR|Yes!|agree|Strongly agree|in favor|In favour"),
    (Stance.oppose, "Oppose|opposes|opposed|AGAINST|No.|disagree|Strongly disagree|object"),
    (Stance.mixed, "Mixed|neutral|unsure|Not sure|undecided"),
    (Stance.unstated, "| |Not stated|unstated|N/A"),
  )
  for written in spellings.split('|') {
    expect response_file.read("comment,stance\nHello,{written}").submissions[0].stance == stance
  }
}

test "a stance that only has a known word in it is refused" {
  written = each("not for", "no objection", "for and against", "don't agree", "yes 👎", "?")
  expect response_file.read("comment,stance\nHello,{written}") fails Problem.unknown_stance(2, _)
}
