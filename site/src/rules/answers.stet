// Finds the answers that a campaign's senders usually give, so that one can't be swapped for
// another unnoticed. Sentences here are places in the common wording, and a question is any that's
// answered.
import ./submission { Person }
import ./words

const most_words_in_answer = 3

// An answer that more than half of the senders put straight after a question, at that `turn`, or
// for none at any.
pub data Answer { place: Int, turn: Turn? }

// Tells apart the times that a form asks one question, by the sentence that leads up to it and how
// often that has come.
pub data Turn { lead: Int?, times: Int }

// A letter's sentences in order, with none for each that isn't in the common wording.
pub data Outline { sender: Person, places: List<Int?> }

pub fn is_answer(sentence: Str) -> Bool { words.of(sentence).size <= most_words_in_answer }

// Returns the usual answers to each sentence. `are_answers` says which are short enough to be one.
pub fn find(letters: [Outline], are_answers: [Bool], senders: Int) -> List<List<Answer>> {
  claim result.size == are_answers.size

  var givers = Map<(Int, Answer), Set<Person>>()
  for Outline { sender, places } in letters {
    var before = List<Int>()
    for at, found in places {
      place = found else continue
      if are_answers[place] and at > 0 and places[at - 1] is some(question) {
        for turn in [none, some(turn_after(before))] {
          _ = givers.get_or_insert((question, Answer { place, turn }), Set()).add(sender)
        }
      }

      before.push(place)
    }
  }

  var usual = List.filled(are_answers.size, List<Answer>())
  for (question, answer), people in givers {
    if people.size * 2 > senders { usual[question].push(answer) }
  }

  usual
}

// If the answer that was `given` isn't a usual one, returns the one that it replaces. `before` is
// the letter's common sentences so far, with any answers that were swapped put back.
pub fn replaced(given: Int, usual: [Answer], before: [Int]) -> Int? {
  claim if result is some(place) {
    place != given and any answer in usual { answer.place == place }
  }

  claim if result is none and not usual.is_empty() {
    any answer in usual { answer.place == given }
  }

  if usual.is_empty() { return none }
  turn = turn_after(before)
  at_this_turn = usual.filter(answer => answer.turn == turn)
  expected = if at_this_turn.is_empty() { usual } else { at_this_turn[..] }
  if expected.any(answer => answer.place == given) { none } else { expected[0].place }
}

// `before` ends with the question.
fn turn_after(before: [Int]) -> Turn {
  lead = before.get(before.size - 2)
  Turn { lead, times: before.count(place => place == lead) }
}
