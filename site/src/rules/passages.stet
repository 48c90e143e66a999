// Marks which parts of a letter came from its campaign, and which are the sender's own.
import ./answers
import ./form_letter { Sentence }
import ./sentences
import ./submission { Submission }
import ./words

// A sentence is a rewrite of a common one if this percentage of their words is the same.
const least_likeness_of_rewrite = 50

// The numbers are places in the campaign's common wording.
pub type Role = spacing | signature | common(Int) | changed(Int) | added

pub data Passage { text: Text, role: Role }

pub fn Passage.is_personal(self) -> Bool {
  // Whatever isn't accounted for is the sender's own.
  claim result == (@role is not :spacing | :signature | :common(_))

  @role is :changed(_) | :added
}

// Whether it can be tagged.
pub fn Passage.is_sentence(self) -> Bool { @role is not :spacing | :signature }

// Cuts a letter into passages. `form` is its campaign's common wording.
pub fn mark(letter: Submission, form: [Sentence]) -> List<Passage> {
  // Laid end to end, the passages are the letter exactly as it was written.
  claim result.flat_map(passage => passage.text.bytes) == letter.text.bytes

  // Nothing personal is passed off as the campaign's. Nothing of the campaign's is called personal,
  // unless it's an answer that stands in place of another. One that's never usual there always is.
  spec texts = sentences.pieces(letter.body())
  claim every at, passage in result {
    if at < texts.size {
      answers.is_right_in_its_place(passage, answers.question_ending(texts[..at], form), form)
    }
  }

  claim every passage in result {
    if passage.role == :signature { letter.body() + passage.text == letter.text }
  }

  // This doesn't go by `body`, so a mistake there can't hide anything.
  claim every at, passage in result {
    if passage.role == :signature {
      at == result.size - 1 and letter.has_signature_at(letter.text.size - passage.text.size)
    }
  }

  // The signature is always marked as one.
  claim letter.body() == letter.text or result.last()?.role == :signature

  // The form makes no difference to where it's cut, or to what can be tagged.
  claim is_cut_from(result, letter)

  body = letter.body()
  pieces = sentences.pieces(body)
  var found = pieces.map(text => Passage { text, role: role_of(text, form) })
  answers.mark_swaps(edit found, form)
  missing = left_out(found, form)
  var passages = found.map(passage => as_rewrite(passage, form, missing))
  proof flat_map_same(pieces, piece => piece.bytes.list(), passages, it => it.text.bytes.list())
  if body.size < letter.text.size {
    passages.push(Passage { text: letter.text[body.size..], role: :signature })
  }

  passages
}

pub spec fn is_cut_from(passages: [Passage], letter: Submission) -> Bool {
  pieces = sentences.pieces(letter.body())
  passages.size == pieces.size + (if letter.body().size < letter.text.size { 1 } else { 0 })
    and every at, passage in passages {
      if at < pieces.size {
        passage.text == pieces[at] and passage.is_sentence() == not sentences.is_spacing(pieces[at])
      } else {
        passage.role == :signature
      }
    }
}

// Whether two markings have the same sentences in the same places.
pub spec fn have_same_sentences(passages: [Passage], others: [Passage]) -> Bool {
  passages.size == others.size and every at, passage in passages {
    passage.is_sentence() == others[at].is_sentence()
      and if passage.is_sentence() { passage.text == others[at].text }
  }
}

// Whether a passage's role is right by its words alone, wherever in the letter it stands.
pub spec fn is_right_by_its_words(passage: Passage, form: [Sentence]) -> Bool {
  match passage.role {
    :spacing => sentences.is_spacing(passage.text)
    :common(at) => 0 <= at < form.size and form[at].key == words.sentence_key(passage.text)
    :changed(_) | :added => every sentence in form {
      sentence.key != words.sentence_key(passage.text)
    }
    :signature => true
  }
}

// Goes by the words alone, and takes any sentence that isn't the form's as added.
pub fn role_of(text: Str, form: [Sentence]) -> Role {
  if sentences.is_spacing(text) { return :spacing }
  key = words.sentence_key(text)
  if form.find_where(sentence => sentence.key == key) is some(at) { :common(at) } else { :added }
}

// A sentence can only be a rewrite of one that's `missing` from its letter.
fn as_rewrite(passage: Passage, form: [Sentence], missing: [Int]) -> Passage {
  claim result.text == passage.text
  claim result.role == passage.role or (passage.role == :added and result.role is :changed(_))

  if passage.role != :added { return passage }
  at = closest(passage.text, form, missing) else return passage
  Passage { ..passage, role: :changed(at) }
}

// Returns the places of the common sentences that a letter neither keeps nor rewrites.
pub fn left_out(passages: [Passage], form: [Sentence]) -> List<Int> {
  var missing = List<Int>()
  for at in 0..form.size {
    if not passages.any(it => it.role == :common(at) or it.role == :changed(at)) {
      missing.push(at)
    }
  }

  missing
}

fn closest(text: Str, form: [Sentence], candidates: [Int]) -> Int? {
  own = Set.of(words.of(text))
  scores = candidates.map(at => (words.percent_alike(own, Set.of(words.of(form[at].text))), at))
  (likeness, at) = try scores.max()
  if likeness >= least_likeness_of_rewrite { at } else { none }
}
