part of answers

// Whether a passage's role is right, given the sentence before it. That's the role that its words
// alone would give it, unless it's an answer and that sentence has usual ones.
pub spec fn is_right_in_its_place(passage: Passage, question: Int?, form: [Sentence]) -> Bool {
  by_words = passages.is_right_by_its_words(passage, form)
  if passage.role == :spacing { return by_words }
  (some(asked), some(given)) = (question, place_of(passage.text, form)) else return by_words
  usual = form.get(asked)?.usual else return false
  if usual.answers.is_empty() or not form[given].is_answer { return by_words }
  is_swapped = passage.role is :changed(place) and place != given and usual.includes(place)

  // Where a form asks a question twice, an answer that's usual at one turn may be a swap at the
  // other.
  is_swapped or (by_words and usual.includes(given))
}

// Returns the last sentence in these pieces, if it's a common one.
pub spec fn question_ending(pieces: [Text], form: [Sentence]) -> Int? {
  last = pieces.last_where(piece => not sentences.is_spacing(piece)) else return none
  place_of(last, form)
}

spec fn place_of(text: Str, form: [Sentence]) -> Int? {
  form.find_where(sentence => sentence.key == words.sentence_key(text))
}

spec fn Usual.includes(self, answer: Int) -> Bool {
  @answers.has(answer) or any reply in @by_turn { reply.answer == answer }
}

spec fn is_kept_or_swapped(passage: Passage, was: Passage) -> Bool {
  passage.text == was.text
    and (passage.role == was.role or (was.role is :common(_) and passage.role is :changed(_)))
}
