// Recovers a campaign's common wording from the letters that its senders sent.
import ./answers { Outline, Usual }
import ./sentences
import ./submission { Person, Submission }
import ./words

part proofs/form_letter

// `usual` has the answers that usually come straight after it.
pub data Sentence { text: Text, key: Text, is_answer: Bool, usual: Usual }

// What's known about one sentence, from the first time that each sender used it.
data Sightings {
  senders: Set<Person> = Set(),
  spellings: Map<Text, Int> = Map(),

  // These say how far through each letter it came, from 0 to 1.
  positions: List<F64> = [],
}

// Returns the sentences that more than half of these rows' senders used, in their usual order and
// spelling. It goes by people and not by letters, so that nobody's own words become the campaign's
// by being sent over and over.
pub fn recover(sent: [Submission], rows: [Int]) -> List<Sentence> {
  require every row in rows { 0 <= row < sent.size }
  claim is_common_wording(result, sent, rows)

  var seen = Map<Text, Sightings>(), senders = Set<Person>()
  var outlines = List<Outline>()
  for at, row in rows {
    invariant are_senders(senders, sent, rows[..at]) and has_seen_all(seen, sent, rows[..at])
    invariant is_filed_by_key(seen)

    person = sent[row].person(row)
    _ = senders.add(person)
    outlines.push(Outline { sender: person, keys: note_sentences(edit seen, sent[row], person) })
  }

  prove every key: Text {
    is_used_by_most(key, sent, rows)
      == (seen.get(key) is some(sightings) and sightings.senders.size * 2 > senders.size)
  } by {
    sightings_show_majority(key, sent, rows, senders, seen)
  }

  seen.retain((_, sightings) => sightings.senders.size * 2 > senders.size)
  prove every key: Text { is_used_by_most(key, sent, rows) == seen.has(key) }
  prove is_filed_by_key(seen)
  keys = seen.keys().sorted_by(key => seen[key].usual_position())
  prove every key, _ in seen { keys.has(key) }
  texts = keys.map(key => seen[key].usual_spelling())
  are_answers = texts.map(text => answers.is_answer(text))
  usual = answers.find_usual(keys, are_answers, outlines, senders.size)
  form = List.filled_by(keys.size, at => {
    Sentence { text: texts[at], key: keys[at], is_answer: are_answers[at], usual: usual[at] }
  })

  prove every sentence in form { seen.has(sentence.key) }
  prove every sentence in form { words.sentence_key(sentence.text) == sentence.key }
  prove every key in keys {
    any sentence in form { sentence.key == key }
  }

  form
}

pub spec fn is_common_wording(form: [Sentence], sent: [Submission], rows: [Int]) -> Bool {
  opaque

  // A sentence that's wrongly called common would hide someone's addition.
  has_only_common = every sentence in form {
    is_used_by_most(sentence.key, sent, rows) and words.sentence_key(sentence.text) == sentence.key
  }

  // One that's wrongly left out would be quoted as everyone's own.
  has_all_common = every key: Text {
    if is_used_by_most(key, sent, rows) {
      any sentence in form { sentence.key == key }
    }
  }

  has_only_common and has_all_common
}

// Whether more than half of the people who sent these rows used a sentence with this key.
spec fn is_used_by_most(key: Str, sent: [Submission], rows: [Int]) -> Bool {
  any senders: Set<Person> {
    any users: Set<Person> {
      are_senders(senders, sent, rows)
        and are_users(users, key, sent, rows)
        and users.size * 2 > senders.size
    }
  }
}

spec fn are_senders(people: Set<Person>, sent: [Submission], rows: [Int]) -> Bool {
  opaque

  every person: Person {
    people.has(person) == any row in rows {
      sent.get(row) is some(letter) and letter.person(row) == person
    }
  }
}

spec fn are_users(people: Set<Person>, key: Str, sent: [Submission], rows: [Int]) -> Bool {
  opaque

  every person: Person { people.has(person) == is_user(person, key, sent, rows) }
}

spec fn is_user(person: Person, key: Str, sent: [Submission], rows: [Int]) -> Bool {
  any row in rows {
    sent.get(row) is some(letter) and letter.person(row) == person and uses(letter, key)
  }
}

spec fn uses(letter: Submission, key: Str) -> Bool {
  any piece in sentences.pieces(letter.body()) {
    not sentences.is_spacing(piece) and words.sentence_key(piece) == key
  }
}

// Returns the keys of the letter's sentences.
fn note_sentences(
  edit seen: Map<Text, Sightings>,
  letter: Submission,
  sender: Person,
) -> List<Text> {
  claim if is_filed_by_key(old seen) { is_filed_by_key(seen) }
  claim every key: Text {
    every person: Person {
      has_seen(seen, key, person)
        == (has_seen(old seen, key, person) or (person == sender and uses(letter, key)))
    }
  }

  written = sentences.pieces(letter.body()).filter(piece => not sentences.is_spacing(piece))
  keys = written.map(text => words.sentence_key(text))
  for at, text in written {
    invariant if is_filed_by_key(old seen) { is_filed_by_key(seen) }
    invariant every key: Text {
      is_used = any piece in written[..at] { words.sentence_key(piece) == key }
      every person: Person {
        has_seen(seen, key, person)
          == (has_seen(old seen, key, person) or (person == sender and is_used))
      }
    }

    edit sightings = seen.get_or_insert(keys[at], Sightings {})
    if not sightings.senders.add(sender) { continue }
    sightings.spellings.get_or_insert(text, 0) += 1
    sightings.positions.push(F64(at) / F64(written.size))
  }

  keys
}

fn Sightings.usual_position(self) -> F64 { @positions.sorted()[@positions.size / 2] }

fn Sightings.usual_spelling(self) -> Text {
  claim @spellings.has(result)

  spellings = @spellings.keys()
  spellings.max_by(spelling => @spellings[spelling]) else panic("a sentence that's seen is spelled")
}

// Returns a sentence to call the campaign by, which is the first that isn't a greeting.
pub fn headline(form: [Sentence]) -> Text? {
  opening = form.first_where(sentence => not is_greeting(sentence)) else try form.first()
  opening.text
}

fn is_greeting(sentence: Sentence) -> Bool {
  openings = ["dear ", "hello", "hi ", "to the ", "to whom "]
  key = words.key(sentence.text)
  sentence.text.ends_with(",") or openings.any(opening => key.starts_with(opening))
}

// Returns the phrases in a common wording, for comparing it with another.
pub fn phrases(form: [Sentence]) -> Set<Text> {
  words.phrases(form.map(sentence => words.key(sentence.text)).join(" "))
}
