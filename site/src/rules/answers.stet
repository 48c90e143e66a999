// Swapped answers. If a form says "More parking? Yes. A bike lane? No.", a sender can reverse it
// using only its own sentences. So straight after a sentence that has a usual answer, any other of
// the form's answers is a change.
//
// `find_usual` learns a campaign's answers, and `mark_swaps` holds one letter against them. Numbers
// here are places in the common wording, and a question is any sentence that an answer follows.
import ./form_letter { Sentence }
import ./passages { Passage }
import ./sentences
import ./submission { Person }
import ./words

part proofs/answers

const most_words_in_answer = 3

pub fn is_answer(sentence: Str) -> Bool { words.of(sentence).size <= most_words_in_answer }

// One of the times that a form asks a question. It's known by the common sentence that leads up to
// it, and by how many times that one has come so far. In this form, "Agreed?" has three turns:
//
//   Cars.  Agreed? Yes.     The lead is "Cars.", for the first time.
//   Bikes. Agreed? No.      The lead is "Bikes.", for the first time.
//   Cars.  Agreed? No.      The lead is "Cars.", for the second time.
data Turn { lead: Int?, times: Int }

// `so_far` is a letter's common sentences, up to and including the question.
fn turn_after(so_far: [Int]) -> Turn {
  lead = so_far.get(so_far.size - 2)
  Turn { lead, times: so_far.count(place => place == lead) }
}

data Reply { question: Int, turn: Turn, answer: Int }

// What more than half of the senders put straight after one sentence. `answers` takes all of its
// turns together, and `by_turn` has those that have such a majority at a single turn.
pub data Usual { answers: List<Int> = [], by_turn: List<Reply> = [] }

// A letter's sender, and the keys of its sentences in order.
pub data Outline { sender: Person, keys: List<Text> }

// Returns the usual answers to each sentence of a common wording, which has these keys.
pub fn find_usual(
  keys: [Text],
  are_answers: [Bool],
  letters: [Outline],
  senders: Int,
) -> List<Usual> {
  claim result.size == keys.size

  givers = givers_of_replies(keys, are_answers, letters)
  var usual = List.filled(keys.size, Usual {})
  for (question, answer), replies in givers.keys().group_by(it => (it.question, it.answer)) {
    people = Set.of(replies.flat_map(reply => givers[reply].keys()))
    if people.size * 2 > senders { usual[question].answers.push(answer) }
  }

  for reply, people in givers {
    if people.size * 2 > senders { usual[reply.question].by_turn.push(reply) }
  }

  usual
}

fn givers_of_replies(
  keys: [Text],
  are_answers: [Bool],
  letters: [Outline],
) -> Map<Reply, Set<Person>> {
  var places = Map<Text, Int>()
  for at, key in keys { places[key] = at }

  var givers = Map<Reply, Set<Person>>()
  for letter in letters {
    var so_far = List<Int>(), previous: Int? = none
    for key in letter.keys {
      place = places.get(key).map(it => it)
      if place is some(answer) and are_answers[answer] and previous is some(question) {
        reply = Reply { question, turn: turn_after(so_far), answer }
        _ = givers.get_or_insert(reply, Set()).add(letter.sender)
      }

      if place is some(common) { so_far.push(common) }
      previous = place
    }
  }

  givers
}

// Takes a letter that's been marked by its words alone. Each answer that stands in place of a usual
// one becomes a change to that.
pub fn mark_swaps(edit marked: List<Passage>, form: [Sentence]) {
  proved require every passage in marked {
    passages.role_of(passage.text, form) returns _
      and passage.role == passages.role_of(passage.text, form)
  }

  spec texts = old marked.map(passage => passage.text)
  claim marked.size == texts.size
  claim every at, passage in marked {
    is_kept_or_swapped(passage, (old marked)[at])
      and is_right_in_its_place(passage, question_ending(texts[..at], form), form)
  }

  var so_far = List<Int>(), previous: Int? = none
  for at in 0..marked.size {
    invariant marked.size == texts.size and previous == question_ending(texts[..at], form)
    invariant every later in at..marked.size { marked[later] == (old marked)[later] }
    invariant every done in 0..at {
      is_kept_or_swapped(marked[done], (old marked)[done])
        and is_right_in_its_place(marked[done], question_ending(texts[..done], form), form)
    }

    role = marked[at].role
    if role == :added { previous = none }
    :common(given) = role else continue
    usual = if previous is some(question) and form[given].is_answer {
      replaced(given, form[question].usual, so_far)
    } else {
      none
    }

    if usual is some(place) { marked[at].role = :changed(place) }

    // Going by the usual answer keeps one swap from shifting the turns that come after it.
    so_far.push(usual else given)
    previous = given
  }
}

// If the answer that was `given` isn't a usual one at this turn, returns the one that it replaces.
fn replaced(given: Int, usual: Usual, so_far: [Int]) -> Int? {
  claim if result is some(place) { place != given and usual.includes(place) }
  claim if result is none and not usual.answers.is_empty() { usual.includes(given) }

  if usual.answers.is_empty() { return none }
  turn = turn_after(so_far)
  at_this_turn = usual.by_turn.filter(reply => reply.turn == turn).map(reply => reply.answer)
  expected = if at_this_turn.is_empty() { usual.answers[..] } else { at_this_turn[..] }
  if expected.has(given) { none } else { expected[0] }
}
