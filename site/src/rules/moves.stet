// Moves a single voice into a campaign by hand, and puts it back. One wording has one home, so the
// letters that are one distinct text go together.
import ./sentences
import ./study { Study }
import ./tally { Filters }

// Returns the campaigns that a letter can be moved to. Stances are never merged, even by hand.
pub fn destinations(study: Study, row: Int) -> List<Int> {
  sent = study.letters[row].submission
  if study.entries[row].group != study.singles() or sentences.is_spacing(sent.text) { return [] }
  List
    .filled_by(study.campaigns.size, at => at)
    .filter(at => study.campaigns[at].stance == sent.stance)
}

// Counts the other letters that move and are put back with this one.
pub fn companions(study: Study, row: Int) -> Int {
  study.letters.count(letter => letter.text_speaker == study.letters[row].text_speaker) - 1
}

// Counts the submissions that pass the filters and were moved by hand.
pub fn count(study: Study, filters: Filters) -> Int {
  study.rows(filters).count(row => study.letters[row].is_moved)
}

pub fn move(study: Study, row: Int, campaign: Int) -> Study {
  require destinations(study, row).has(campaign)

  study.regrouped(study.letters[row].text_speaker, campaign, true)
}

pub fn put_back(study: Study, row: Int) -> Study {
  require study.letters[row].is_moved

  study.regrouped(study.letters[row].text_speaker, study.entries[row].group, false)
}
