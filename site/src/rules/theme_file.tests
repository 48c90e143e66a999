import ../testing/scraps { Scrap, spelled }

fn listed(themes: Themes) -> List<Text> {
  themes.list.map(theme => "{theme.name}: {theme.tags.values().join("|")}")
}

fn refusal(file: Str) -> Text {
  _ = read(file) catch problem { return problem.explain() }
  ""
}

test "there's a row for each tag and for each theme without one, safe from formulas" {
  var themes = Themes()
  trees = themes.make("Trees")
  _ = themes.make("=Noise")
  themes.tag(trees, "- Plant more trees.")
  themes.tag(trees, "Oaks, please.")
  expect csv.rows(write(themes), ',').map(row => row.join("|"))
    == ["Theme|Sentence", "Trees|'- Plant more trees.", "Trees|Oaks, please.", "'=Noise|"]
}

test "a file may have been sorted, added to or saved with semicolons in a spreadsheet" {
  file = "\n SENTENCE;Note;theme\nNo, no, no.;;Cars\n;;\n ;later;Noise\nNo vans.;; c ars;\n"
  expect listed(read(file)) == ["Cars: No, no, no.|No vans.", "Noise: "]
  expect listed(read("Theme,Sentence\nNoise")) == ["Noise: "]
}

test refusal {
  ""                                        => "Its first row needs a column headed “Theme”."
  "Themes,Sentence\nCars,No."               => "Its first row needs a column headed “Theme”."
  "Theme\nCars"                             => "Its first row needs a column headed “Sentence”."
  "Theme,Sentence\nCars,No.\n,Yes."         => "Row 3 has no theme."
  "Theme,Sentence\nCars,\"A\nB\"\n\nC,\"No" => "Row 4 isn't valid CSV. Look there for a stray quotation mark."
  "Theme,Sentence\nCars,No, thanks."        => "Row 2 has more cells than there are headings. Put its sentence in quotes."
  "Theme,Sentence\nno THEME,"               => "Row 2 has a name that can't be used. {BadName.reserved.reason}"
  "Theme,Sentence\nCars; vans,No."          => "Row 2 has a name that can't be used. {BadName.semicolon.reason}"
}

test "loading adds to the themes of the same name, puts new ones last, and removes nothing" {
  var mine = read("Theme,Sentence\nCars,No cars.\nTrees,Oaks.")
  theirs = read("Theme,Sentence\nNoise,\nT REES,OAKS!\nT REES,Elms.\nCars,")
  for _ in 0..2 {
    mine.add_all(theirs)
    expect listed(mine) == ["Cars: No cars.", "Trees: Oaks.|Elms.", "Noise: "]
  }
}

test "saving, and then loading on a fresh page, gives back the same themes and tags" (
  drawn: List<(List<Scrap>, List<List<Scrap>>)>,
  any_name: Text,
  any_letter: Text,
) {
  var themes = Themes()
  made = drawn.map(((name, letters)) => (spelled(name), letters.map(it => spelled(it))))
  for (name, letters) in made + [(any_name, [any_letter])] {
    id = themes.make(name) catch _ { continue }
    for letter in letters {
      for piece in sentences.pieces(letter) {
        if not sentences.is_spacing(piece) { themes.tag(id, piece) }
      }
    }
  }

  var fresh = Themes()
  fresh.add_all(read(write(themes)))
  expect fresh.list == themes.list and write(fresh) == write(themes)
}

test "a column of numbers headed “Theme #” isn't read as the themes" {
  expect listed(read("Theme #,Sentence?,Theme,Sentence\n1,yes,Cars,No vans.")) == ["Cars: No vans."]
}
