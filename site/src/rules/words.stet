// What it means for two pieces of writing to use the same words.
import unicode

// A phrase is this many words in a row.
const phrase_length = 3

const bullets: List<Text> = ["-", "*", "•"]

// Ending a sentence with one of these, in place of another, doesn't change what it says.
const stops: List<Text> = [".", "!", ",", ";", ":", "-", "…", "。", "！"]

// Returns the words in lower case, without punctuation. An emoji or a sign such as "£" or "<" can
// change what a sentence says, so it's a word too.
pub fn of(text: Str) -> List<Text> { split(text, keeps_punctuation: false) }

fn split(text: Str, keeps_punctuation: Bool) -> List<Text> {
  var found = List<Text>(), word = "", is_in_margin = true
  for c in unicode.lower(unicode.nfc(text)).chars {
    // A mail program puts ">" in the margin of a letter that's forwarded.
    is_in_margin = c == '\n' or (is_in_margin and (c == '>' or c.is_space()))

    // Without punctuation, typing "don't", "don’t" or "dont" makes no difference.
    if c is '\'' | '’' and not keeps_punctuation { continue }
    stands_alone = is_word_by_itself(c)
    if unicode.is_word_char(c) and not stands_alone {
      word.push_char(c)
      continue
    }

    if not word.is_empty() { found.push(replace(edit word, "")) }
    if is_in_margin { continue }
    if stands_alone or (keeps_punctuation and is_visible(c)) { found.push("{plain_form(c)}") }
  }

  if not word.is_empty() { found.push(word) }
  found
}

// Chinese and Japanese have no spaces, so each of their wide characters is taken as a word.
fn is_word_by_itself(c: Char) -> Bool {
  if c <= '~' { return c is '$' | '%' | '+' | '<' | '=' | '>' }
  if unicode.is_word_char(c) { return unicode.char_width(c) == 2 }
  unicode.category(c) is :other_symbol | :currency_symbol | :math_symbol | :other_number
}

fn is_visible(c: Char) -> Bool {
  not c.is_space() and unicode.category(c) is not :control | :format
}

// A word processor swaps these without being asked.
table plain_form(c: Char) -> Char {
  '‘' or '’' => '\''
  '“' or '”' => '"'
  '–' or '—' => '-'
  else       => c
}

// Two texts have the same key if they differ only in capitals, spacing and punctuation. A text with
// no words at all, such as ":)", has nothing else to go by, so there the punctuation counts.
pub fn key(text: Str) -> Text {
  found = of(text)
  if found.is_empty() { unicode.trim(text) } else { found.join(" ") }
}

// Two sentences have the same key if they differ only in capitals, spacing, a bullet, the style of
// their quotation marks and dashes, and the stops at their end. Other punctuation counts, since
// "No, more cars" doesn't say "No more cars".
pub fn sentence_key(sentence: Str) -> Text {
  (first, rest) = unicode.split_prefix_where(sentence, c => not c.is_space())
  parts = split(if bullets.has(first) { rest } else { sentence }, keeps_punctuation: true)
  last = parts.find_last_where(part => not stops.has(part)) else return unicode.trim(sentence)
  parts[..last + 1].join(" ")
}

// Two names, of people or of places, have the same key if they differ only in capitals and spacing.
pub fn name_key(name: Str) -> Text { unicode.name_key(unicode.words(name).join("")) }

// Returns each different phrase in a key. A key that's shorter than a phrase is one phrase.
pub fn phrases(key: Str) -> Set<Text> {
  parts = key.words().list()
  var found = Set<Text>()
  if 0 < parts.size < phrase_length { found.add(key) }
  for end in phrase_length..=parts.size { found.add(parts[end - phrase_length..end].join(" ")) }
  found
}

// Returns how much two sets have in common, from 0 for nothing to 100 for everything.
pub fn percent_alike(a: Set<Text>, b: Set<Text>) -> Int {
  if a.size + b.size == 0 { return 0 }
  200 * a.count(item => b.has(item)) / (a.size + b.size)
}
