// What senders did with their form letters. All of it goes by submissions, whatever counts as a
// voice, so that the switch can never hide someone's own words.
import ./form_letter { Sentence }
import ./passages { Passage }
import ./sentences { trim_end }
import ./study { Letter, Study }
import ./submission { Stance }
import ./themes { Themes }
import ./words

// Campaigns are twins if this percentage of their phrases is the same.
const least_likeness_of_twins = 50

// Which personal sentences to quote. `rewrites_of` has a place in the common wording.
pub type Focus = everything | additions | changes | rewrites_of(Int)

pub fn Focus.includes(self, passage: Passage) -> Bool {
  claim if result { passage.is_personal() }
  claim if self == :everything and passage.is_personal() { result }

  match self {
    :everything => passage.is_personal()
    :additions => passage.role == :added
    :changes => passage.role is :changed(_)
    :rewrites_of(at) => passage.role == :changed(at)
  }
}

// Returns the focus on the same sentence once a common wording has changed, if it's still there.
pub fn Focus.following(self, before: [Sentence], now: [Sentence]) -> Focus {
  :rewrites_of(at) = self else return self
  place = now.find_where(sentence => sentence.key == before[at].key) else return :everything
  :rewrites_of(place)
}

// Returns a letter's own sentences, each exactly as it was written.
pub fn quotes(letter: Letter, focus: Focus) -> List<Passage> {
  claim every quote in result { letter.passages.has(quote) and quote.is_personal() }
  claim every passage in letter.passages {
    if focus == :everything and passage.is_personal() { result.has(passage) }
  }

  letter.passages.filter(passage => focus.includes(passage))
}

// Returns the rows whose letters have a quoted sentence with no theme.
pub fn untagged(study: Study, themes: Themes, rows: [Int], focus: Focus) -> List<Int> {
  require every row in rows { 0 <= row < study.letters.size }
  claim result == rows.filter(row => any passage in study.letters[row].passages {
    focus.includes(passage)
      and every theme in themes.list { not theme.tags.has(words.sentence_key(passage.text)) }
  })

  tags = themes.by_sentence()

  // Without this step, the proof needs a long search.
  prove every row in rows {
    has_untagged_quote(study, tags, row, focus) == any passage in study.letters[row].passages {
      focus.includes(passage)
        and every theme in themes.list { not theme.tags.has(words.sentence_key(passage.text)) }
    }
  }

  rows.filter(row => has_untagged_quote(study, tags, row, focus))
}

fn has_untagged_quote(study: Study, tags: Map<Text, List<Int>>, row: Int, focus: Focus) -> Bool {
  require 0 <= row < study.letters.size
  claim result == any passage in study.letters[row].passages {
    focus.includes(passage) and not tags.has(words.sentence_key(passage.text))
  }

  for at, passage in study.letters[row].passages {
    if focus.includes(passage) and study.concordance.places[row][at] is some(place) {
      if not tags.has(study.concordance.listings[place].key) { return true }
    }
  }

  false
}

// A letter with something to quote, and how many times its sender sent it, however it was signed.
pub data Remark { key row: Int, times_sent: Int }

// Returns the letters that have something to quote, with the newest first.
pub fn remarks(study: Study, rows: [Int], focus: Focus) -> List<Remark> {
  require every row in rows { 0 <= row < study.letters.size }
  spec wanted = rows.filter(row => has_quote(study.letters[row], focus))

  // Every letter with something to quote is listed, itself or as a repeat of one that is.
  claim every row in wanted {
    any remark in result { are_repeats(study, row, remark.row) }
  }

  // No other letter is listed, and none is listed twice.
  claim every remark in result { wanted.has(remark.row) }
  claim every later in 0..result.size {
    every earlier in 0..later {
      not are_repeats(study, result[earlier].row, result[later].row)
    }
  }

  claim every remark in result {
    remark.times_sent == wanted.count(row => are_repeats(study, row, remark.row))
  }

  quoted = rows.filter(row => study.letters[row].passages.any(passage => focus.includes(passage)))
  prove quoted == wanted
  newest_first = quoted
    .sorted_by(row => (study.letters[row].submission.seconds() else Int.min_value(), row))
    .reversed()
  prove is_permutation(newest_first, wanted)
  fold_repeats(study, newest_first)
}

// Returns where to go on reading after a list has changed: the same row if it's still there, or
// else the next that is, or else the last.
pub fn resume_at(row: Int, before: [Remark], now: [Remark]) -> Int? {
  listed = Set.of(now.map(remark => remark.row))
  at = try before.find_where(remark => remark.row == row)
  (before[at..].first_where(remark => listed.has(remark.row)) else try now.last()).row
}

// Of the letters that repeat one another, the first in `rows` stands for all.
fn fold_repeats(study: Study, rows: [Int]) -> List<Remark> {
  require every row in rows { 0 <= row < study.letters.size }
  claim every remark in result { rows.has(remark.row) }
  claim every row in rows {
    any remark in result { are_repeats(study, row, remark.row) }
  }

  claim every later in 0..result.size {
    every earlier in 0..later {
      not are_repeats(study, result[earlier].row, result[later].row)
    }
  }

  claim every remark in result {
    remark.times_sent == rows.count(row => are_repeats(study, row, remark.row))
  }

  repeats = rows.group_by(row => repeat_key(study.letters[row]))
  prove every key, same in repeats {
    same.size > 0 and rows.has(same[0]) and repeat_key(study.letters[same[0]]) == key
  }

  prove every _, same in repeats {
    same.size == rows.count(row => are_repeats(study, row, same[0]))
  }

  repeats.map((_, same) => Remark { row: same[0], times_sent: same.size })
}

fn repeat_key(letter: Letter) -> (Int, Stance, Text) {
  (letter.person_speaker, letter.submission.stance, Text(trim_end(letter.body())))
}

spec fn has_quote(letter: Letter, focus: Focus) -> Bool {
  any passage in letter.passages { focus.includes(passage) }
}

// Whether one person sent both, with one stance and the same characters before any signature.
spec fn are_repeats(study: Study, row: Int, other: Int) -> Bool {
  study.letters.get(row) is some(a)
    and study.letters.get(other) is some(b)
    and a.person_speaker == b.person_speaker
    and a.submission.stance == b.submission.stance
    and trim_end(a.body()) == trim_end(b.body())
}

// What became of one sentence of the common wording, in a number of letters.
pub data Fate { kept: Int, changed: Int, left_out: Int }

// A form can repeat an answer. A letter that changed it anywhere hasn't kept it.
pub fn fate(study: Study, rows: [Int], sentence: Int) -> Fate {
  others =
    rows.filter(row => not study.letters[row].passages.any(it => it.role == :changed(sentence)))
  kept = others.count(row => study.letters[row].passages.any(it => it.role == :common(sentence)))
  Fate { kept, changed: rows.size - others.size, left_out: others.size - kept }
}

// How many submissions are form letters with nothing personal, form letters with something, and
// single voices.
pub data Makeup { plain: Int, personal: Int, single: Int }

pub fn makeup(study: Study, rows: [Int]) -> Makeup {
  in_campaigns = rows.filter(row => study.entries[row].campaign is not none)
  personal = in_campaigns.count(row => study.letters[row].has_own_words())
  Makeup { plain: in_campaigns.size - personal, personal, single: rows.size - in_campaigns.size }
}

// Returns the campaigns that have much the same wording as this one, but another stance.
pub fn twins(study: Study, chosen: Int) -> List<Size> {
  campaign = study.campaigns[chosen]
  phrases = form_letter.phrases(campaign.form)
  var found = List<Size>()
  for at, other in study.campaigns {
    likeness = words.percent_alike(phrases, form_letter.phrases(other.form))
    if other.stance != campaign.stance and likeness >= least_likeness_of_twins { found.push(at) }
  }

  found
}
