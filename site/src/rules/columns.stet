// Finds a column by its heading, in a file of responses or of themes.
import unicode
import ./words

// Returns the column whose heading is one of `names`, apart from capitals and punctuation. The
// names are in lower case, and the earlier ones are preferred.
pub fn find(names: [Str], headings: [Text]) -> Int? {
  // A column headed "Comment #" has numbers in it.
  keys = headings.map(heading => if heading.has('#') { "" } else { words.key(heading) })
  name = try names.first_where(name => keys.any(key => key == name))

  // "Email?" and "E-mail" differ only in punctuation, though their keys are different names.
  alike = List.filled_by(headings.size, place => place).filter(place => {
    names.has(keys[place]) and keys[place].replace(" ", "") == name.replace(" ", "")
  })

  alike.min_by(place => clutter_of(headings[place], is_other_name: keys[place] != name))
}

// Of headings that are alike, the one with least clutter is meant. Each field decides only if those
// before it are equal, so the order is "Email", "E mail", "E-mail", "Email?".
data Clutter { marks_besides_hyphens: Int, hyphens: Int, is_other_name: Bool }

Clutter is Ordered

fn clutter_of(heading: Str, is_other_name: Bool) -> Clutter {
  marks = heading.chars.list().count(c => not unicode.is_word_char(c) and not c.is_space())
  hyphens = heading.count("-")
  Clutter { marks_besides_hyphens: marks - hyphens, hyphens, is_other_name }
}
