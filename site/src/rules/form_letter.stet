// Recovers a campaign's common wording from the letters that its senders sent.
import ./sentences
import ./submission { Person, Submission }
import ./words

pub data Sentence { text: Text, key: Text }

// What's known about one sentence, from all the letters that have it.
data Sightings {
  senders: Set<Person> = Set(),
  spellings: Map<Text, Int> = Map(),

  // These say how far through each letter it came, from 0 to 1.
  positions: List<F64> = [],
}

// Returns the sentences that more than half of the senders used, in their usual order and spelling.
// It goes by people and not by letters, so that nobody's own words become the campaign's by being
// sent over and over.
pub fn recover(letters: [Submission]) -> List<Sentence> {
  var seen = Map<Text, Sightings>(), senders = Set<Person>()
  for row, letter in letters {
    person = letter.person(row)
    _ = senders.add(person)
    written = sentences.pieces(letter.body()).filter(piece => not sentences.is_spacing(piece))
    for at, text in written {
      edit sightings = seen.get_or_insert(words.key(text), Sightings {})
      _ = sightings.senders.add(person)
      sightings.spellings.get_or_insert(text, 0) += 1
      sightings.positions.push(F64(at) / F64(written.size))
    }
  }

  seen.retain((_, sightings) => sightings.senders.size * 2 > senders.size)
  keys = seen.keys().sorted_by(key => seen[key].usual_position())
  keys.map(key => Sentence { text: seen[key].usual_spelling(), key })
}

fn Sightings.usual_position(self) -> F64 { @positions.sorted()[@positions.size / 2] }

fn Sightings.usual_spelling(self) -> Text {
  spellings = @spellings.keys()
  spellings.max_by(spelling => @spellings[spelling]) else panic("a sentence that's seen is spelled")
}

// Returns a sentence to call the campaign by, which is the first that isn't a greeting.
pub fn headline(form: [Sentence]) -> Text? {
  opening = form.first_where(sentence => not is_greeting(sentence)) else try form.first()
  opening.text
}

fn is_greeting(sentence: Sentence) -> Bool {
  openings = ["dear ", "hello", "hi ", "to the ", "to whom "]
  sentence.text.ends_with(",") or openings.any(opening => sentence.key.starts_with(opening))
}

// Returns the phrases in a common wording, for comparing it with another.
pub fn phrases(form: [Sentence]) -> Set<Text> {
  words.phrases(form.map(sentence => copy sentence.key).join(" "))
}
