// What senders did with their form letters. All of it goes by submissions, whatever counts as a
// voice, so that the switch can never hide someone's own words.
import ./form_letter
import ./passages { Passage }
import ./sentences { trim_end }
import ./study { Letter, Study }
import ./words

// Campaigns are twins if this percentage of their phrases is the same.
const least_likeness_of_twins = 50

// Which personal sentences to quote. `rewrites_of` has a place in the common wording.
pub type Focus = everything | additions | changes | rewrites_of(Int)

pub fn Focus.includes(self, passage: Passage) -> Bool {
  match self {
    :everything => passage.is_personal()
    :additions => passage.role == :added
    :changes => passage.role is :changed(_)
    :rewrites_of(at) => passage.role == :changed(at)
  }
}

// Returns a letter's own sentences, each exactly as it was written.
pub fn quotes(letter: Letter, focus: Focus) -> List<Passage> {
  claim every quote in result { letter.passages.has(quote) and quote.is_personal() }
  claim every passage in letter.passages {
    if focus == :everything and passage.is_personal() { result.has(passage) }
  }

  letter.passages.filter(passage => focus.includes(passage))
}

// A letter with something to quote, and how many times its sender sent it, however it was signed.
pub data Remark { key row: Int, times_sent: Int }

// Returns the letters that have something to quote, with the newest first.
pub fn remarks(study: Study, rows: [Int], focus: Focus) -> List<Remark> {
  quoted = rows.filter(row => study.letters[row].passages.any(passage => focus.includes(passage)))
  newest_first = quoted
    .sorted_by(row => (study.letters[row].submission.seconds() else Int.min_value(), row))
    .reversed()
  repeats = newest_first.group_by(row => {
    letter = study.letters[row]
    (letter.person_speaker, letter.submission.stance, Text(trim_end(letter.body())))
  })

  repeats.map((_, same) => Remark { row: same[0], times_sent: same.size })
}

// What became of one sentence of the common wording, in a number of letters.
pub data Fate { kept: Int, changed: Int, left_out: Int }

pub fn fate(study: Study, rows: [Int], sentence: Int) -> Fate {
  kept = rows.count(row => study.letters[row].passages.any(it => it.role == :common(sentence)))
  changed = rows.count(row => study.letters[row].passages.any(it => it.role == :changed(sentence)))
  Fate { kept, changed, left_out: rows.size - kept - changed }
}

// How many submissions are form letters with nothing personal, form letters with something, and
// single voices.
pub data Makeup { plain: Int, personal: Int, single: Int }

pub fn makeup(study: Study, rows: [Int]) -> Makeup {
  in_campaigns = rows.filter(row => study.entries[row].group != study.singles())
  personal = in_campaigns.count(row => study.letters[row].has_own_words())
  Makeup { plain: in_campaigns.size - personal, personal, single: rows.size - in_campaigns.size }
}

// Returns the campaigns that have much the same wording as this one, but another stance.
pub fn twins(study: Study, group: Int) -> List<Int> {
  campaign = study.campaigns[group]
  phrases = form_letter.phrases(campaign.form)
  var found = List<Int>()
  for at, other in study.campaigns {
    likeness = words.percent_alike(phrases, form_letter.phrases(other.form))
    if other.stance != campaign.stance and likeness >= least_likeness_of_twins { found.push(at) }
  }

  found
}
