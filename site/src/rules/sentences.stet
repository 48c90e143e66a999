// Cuts a letter into sentences, without losing or changing a character.
import unicode

// A line that's shorter than this was ended by its writer, and not wrapped by a mail program.
const shortest_wrapped_line = 50

const abbreviations: List<Text> = ["mr", "mrs", "ms", "dr", "cllr", "st", "ave", "rd", "e.g", "i.e"]

// Returns the sentences, and the spaces between them as pieces of their own.
pub fn pieces(text: Str) -> List<Text> {
  claim result.flat_map(piece => piece.bytes) == text.bytes

  cut(text, edges(text))
}

// Where a sentence ends is a guess. Cutting is kept apart from guessing, so that a bad guess can't
// harm the text.
fn cut(text: Str, offsets: [Int]) -> List<Text> {
  claim result.flat_map(piece => piece.bytes) == text.bytes

  var found = List<Text>(), start = 0
  for end in offsets {
    if end > start and text.slice(start, end) is some(piece) {
      found.push(piece)
      start = end
    }
  }

  if start < text.size { found.push(text[start..]) }
  found
}

// Returns the offsets at which sentences start and end.
fn edges(text: Str) -> List<Int> {
  var found = List<Int>(), line_start = 0
  var ink_end = 0  // This is just after the last character that isn't a space.
  var has_ended = true
  for (at, c) in unicode.char_indices(text) {
    if not c.is_space() {
      if has_ended { found.extend([ink_end, at]) }
      ink_end = at + c.utf8_size()
      has_ended = c is '。' | '！' | '？'
      continue
    }

    if at == ink_end and ends_with_stop(text[..at]) { has_ended = true }
    if c == '\n' {
      if at - line_start < shortest_wrapped_line { has_ended = true }
      line_start = at + 1
    }
  }

  found.push(ink_end)
  found
}

fn ends_with_stop(text: Str) -> Bool {
  (unquoted, _) = unicode.split_suffix_where(text, c => c is '"' | '\'' | '”' | '’' | ')')
  if unquoted.ends_with("!") or unquoted.ends_with("?") { return true }
  before_stop = unquoted.strip_suffix(".") else return false
  (_, last_word) = unicode.split_suffix_where(before_stop, c => not c.is_space())
  not abbreviations.has(last_word.lower_ascii())
}

// Whether a piece is one of those between sentences.
pub fn is_spacing(piece: Str) -> Bool {
  claim result == is_invisible(piece)

  piece.chars.all(c => c.is_space() or c == '\u{feff}')
}

spec fn is_invisible(text: Str) -> Bool {
  every c in text.chars { c.is_space() or c == '\u{feff}' }
}

// Removes what `unicode.trim` does, but only at the end.
pub fn trim_end(text: Str) -> Str {
  claim text.strip_prefix(result) is some(removed) and is_invisible(removed)

  unicode.split_suffix_where(text, c => c.is_space() or c == '\u{feff}').0
}
