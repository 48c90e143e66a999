// What it means for two pieces of writing to use the same words.
import unicode

// A phrase is this many words in a row.
const phrase_length = 3

// Returns the words in lower case, without punctuation. An emoji or a currency sign can change what
// a sentence says, so it's a word too.
pub fn of(text: Str) -> List<Text> {
  var found = List<Text>(), word = ""
  for c in unicode.lower(unicode.nfc(text)).chars {
    // Typing "don't", "don’t" or "dont" makes no difference.
    if c is '\'' | '’' { continue }
    stands_alone = is_word_by_itself(c)
    if unicode.is_word_char(c) and not stands_alone {
      word.push_char(c)
      continue
    }

    if not word.is_empty() { found.push(replace(edit word, "")) }
    if stands_alone { found.push("{c}") }
  }

  if not word.is_empty() { found.push(word) }
  found
}

// Chinese and Japanese have no spaces, so each of their wide characters is taken as a word.
fn is_word_by_itself(c: Char) -> Bool {
  if c <= '~' { return c is '$' | '%' | '+' }
  if unicode.is_word_char(c) { return unicode.char_width(c) == 2 }
  unicode.category(c) is :other_symbol | :currency_symbol | :math_symbol
}

// Two texts have the same key if they differ only in capitals, spacing and punctuation. A text with
// no words at all, such as ":)", has nothing else to go by, so there the punctuation counts.
pub fn key(text: Str) -> Text {
  found = of(text)
  if found.is_empty() { unicode.trim(text) } else { found.join(" ") }
}

// Returns each different phrase in a key. A key that's shorter than a phrase is one phrase.
pub fn phrases(key: Str) -> Set<Text> {
  parts = key.words().list()
  var found = Set<Text>()
  if 0 < parts.size < phrase_length { found.add(key) }
  for end in phrase_length..=parts.size { found.add(parts[end - phrase_length..end].join(" ")) }
  found
}

// Returns how much two sets have in common, from 0 for nothing to 100 for everything.
pub fn percent_alike(a: Set<Text>, b: Set<Text>) -> Int {
  if a.size + b.size == 0 { return 0 }
  200 * a.count(item => b.has(item)) / (a.size + b.size)
}
