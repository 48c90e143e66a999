// What counts as one voice. Where several submissions are one voice, one of them speaks for all, so
// that a voice has one stance, one neighborhood and one date, and every chart has the same total.
import ./submission { Submission }

pub table Voice | one: Str        | many: Str {
  submissions   | "submission"    | "submissions"
  people        | "person"        | "people"
  texts         | "distinct text" | "distinct texts"
}

// Returns, for each submission, the row that speaks for its sender. That's their latest, since
// people change their minds.
pub fn speakers_for_people(submissions: [Submission]) -> List<Int> {
  claim result.size == submissions.size

  // Two submissions have the same speaker just if they have the same sender.
  claim every a in 0..result.size {
    every b in 0..result.size {
      (result[a] == result[b]) == (submissions[a].person(a) == submissions[b].person(b))
    }
  }

  claim every speaker in result { result.get(speaker) == speaker }

  // Nobody is counted by a stance that they've since changed.
  claim every row, speaker in result {
    if submissions[row].seconds() is some(sent) {
      submissions[speaker].seconds() is some(spoken) and spoken >= sent
    }
  }

  keys = List.filled_by(submissions.size, row => submissions[row].person(row))
  ranks = submissions.map(submission => submission.seconds() else Int.min_value())
  speakers(keys, ranks, later_wins_ties: true)
}

// Returns, for each submission, the row that speaks for its text. That's the first to arrive.
pub fn speakers_for_texts(submissions: [Submission]) -> List<Int> {
  claim result.size == submissions.size

  // Two submissions have the same speaker just if they have the same words and the same stance.
  claim every a in 0..result.size {
    every b in 0..result.size {
      (result[a] == result[b]) == (submissions[a].distinct_text() == submissions[b].distinct_text())
    }
  }

  claim every speaker in result { result.get(speaker) == speaker }

  claim every row, speaker in result {
    if submissions[row].seconds() is some(sent) {
      submissions[speaker].seconds() is some(spoken) and spoken <= sent
    }
  }

  keys = submissions.map(submission => submission.distinct_text())
  ranks = submissions.map(submission => submission.seconds().map(at => -at) else Int.min_value())
  speakers(keys, ranks, later_wins_ties: false)
}

// Chooses the highest ranking row for each key.
fn speakers<K: Key + Copy>(keys: [K], ranks: [Int], later_wins_ties: Bool) -> List<Int> {
  require ranks.size == keys.size
  claim result.size == keys.size

  // Nobody is silenced, or spoken for by someone else.
  claim every row in 0..keys.size {
    0 <= result[row] < keys.size and keys[result[row]] == keys[row]
  }

  // Nobody has two voices.
  claim every a in 0..keys.size {
    every b in 0..keys.size {
      if keys[a] == keys[b] { result[a] == result[b] }
    }
  }

  claim every row in 0..keys.size { ranks[result[row]] >= ranks[row] }

  var best = Map<K, Int>()
  for row, key in keys {
    invariant every known, speaker in best { 0 <= speaker < row and keys[speaker] == known }
    invariant every done in 0..row {
      best.get(keys[done]) is some(speaker) and ranks[speaker] >= ranks[done]
    }

    edit speaker = best.get_or_insert(key, row)
    if ranks[row] > ranks[speaker] or (ranks[row] == ranks[speaker] and later_wins_ties) {
      speaker = row
    }
  }

  keys.map(key => best[key])
}
