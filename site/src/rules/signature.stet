// Finds the signature at the end of a letter: the sender's name, and then any address lines.
import unicode
import ./sentences { is_spacing, trim_end }
import ./words { name_key }

const most_address_lines = 3
const most_words_in_address_line = 6
const postal_code_digits = 5

// Returns the letter without its signature.
pub fn strip(text: Str, name: Str, neighborhood: Str) -> Str {
  claim text.starts_with(result)

  // Only a signature is ever removed, and never the whole letter.
  claim result == text or not is_spacing(result)
  claim result == text or is_signature(text, result.size, name, neighborhood)

  // A line can be both a name and an address, if Hill lives in Hill. So the highest name wins.
  var body = text, rest = text
  for lines in 0..=most_address_lines {
    invariant text.starts_with(body) and text.starts_with(rest)
    invariant is_address(text, rest.size, neighborhood, lines)
    invariant body == text or is_signature(text, body.size, name, neighborhood)

    prove text.slice(0, rest.size) == rest
    if before_name(rest, name) is some(before) and not is_spacing(before) { body = before }
    (above, line) = cut_last_line(rest)
    if not is_address_line(line, neighborhood) { break }
    rest = above
  }

  body
}

// Whether the text from `start` on is the sender's name and address, and nothing else.
pub spec fn is_signature(text: Str, start: Int, name: Str, neighborhood: Str) -> Bool {
  any lines in 0..=most_address_lines {
    any end in 0..=text.size {
      text.slice(0, end) is some(signed)
        and is_name(signed, start, name)
        and is_address(text, end, neighborhood, lines)
    }
  }
}

// Whether the text from `start` on is the whole name or its first word.
spec fn is_name(text: Str, start: Int, name: Str) -> Bool {
  is_spelling(text, start, name)
    or (unicode.words(name).first() is some(first_word) and is_spelling(text, start, first_word))
}

spec fn is_spelling(text: Str, start: Int, name: Str) -> Bool {
  written = without_stop(text)
  written.slice(start, written.size) is some(signed)
    and (name_key(signed) == name_key(name) or name_key(signed) == name_key(without_stop(name)))
}

// Whether the text from `start` on is all address lines, and at most this many.
spec fn is_address(text: Str, start: Int, neighborhood: Str, lines: Int) -> Bool {
  start == text.size
    or (lines > 0 and any end in start..=text.size {
      text.slice(start, end) is some(line)
        and is_address_line(line, neighborhood)
        and is_address(text, end, neighborhood, lines - 1)
    })
}

// Returns what comes before the sender's name, if the text ends with that.
fn before_name(text: Str, name: Str) -> Str? {
  claim if result is some(before) {
    text.starts_with(before) and is_name(text, before.size, name)
  }

  first_word = try unicode.words(name).first()
  if strip_name(text, first_word) is some(before) {
    (above, _) = cut_last_line(text)
    if before.strip_prefix(above) is some(indent) and is_spacing(indent) { return before }
  }

  before = try strip_name(text, name)
  if ends_at_a_pause(before) { before } else { none }
}

// A name such as "Al Ray Jr." can be signed with or without its own full stop.
fn strip_name(text: Str, name: Str) -> Str? {
  claim if result is some(before) {
    text.starts_with(before) and is_spelling(text, before.size, name)
  }

  written = without_stop(text)
  if strip_ending(written, name_key(name)) is some(before) { return before }
  if without_stop(name) == name { return none }
  strip_ending(written, name_key(without_stop(name)))
}

// Removes the ending that has this key. It reads no more of a long letter than it has to.
fn strip_ending(text: Str, wanted: Str) -> Str? {
  from text
  claim if result is some(before) {
    text.starts_with(before)
      and text.slice(before.size, text.size) is some(ending)
      and name_key(ending) == wanted
  }

  var start = text.size, unmatched = wanted
  while start > 0 and not unmatched.is_empty() {
    previous = unicode.grapheme_start(text, start - 1)
    unmatched = try unmatched.strip_suffix(name_key(text[previous..start]))
    start = previous
  }

  if not wanted.is_empty() and name_key(text[start..]) == wanted { text[..start] } else { none }
}

// Without this, someone called Park who wrote "Keep the Park" would lose a word.
fn ends_at_a_pause(text: Str) -> Bool {
  (before, _) = unicode.split_suffix_where(text, c => c.is_space() and c != '\n')
  ["\n", ",", ".", "!", "?", "-", "–", "—"].any(mark => before.ends_with(mark))
}

fn is_address_line(written: Str, neighborhood: Str) -> Bool {
  line = unicode.trim(written)
  if [".", "!", "?"].any(mark => line.ends_with(mark)) { return false }
  if unicode.words(line).size > most_words_in_address_line { return false }
  (house_number, _) = unicode.split_prefix_where(line, unicode.is_digit)
  (_, postal_code) = unicode.split_suffix_where(line, unicode.is_digit)
  not house_number.is_empty()
    or postal_code.char_count() >= postal_code_digits
    or name_key(line) == name_key(neighborhood)
}

fn without_stop(text: Str) -> Str {
  claim text.starts_with(result)
  claim ["", ".", ","].any(stop => result + stop == trim_end(text))

  trimmed = trim_end(text)
  trimmed.strip_suffix(".") else trimmed.trim_suffix(",")
}

// Cuts before the last line that isn't blank.
fn cut_last_line(text: Str) -> (Str, Str) {
  claim result.0 + result.1 == text

  start = if trim_end(text).find_last('\n') is some(at) { at + 1 } else { 0 }
  (text[..start], text[start..])
}
