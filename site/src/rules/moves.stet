// Moves a single voice into a campaign by hand, and puts it back. One wording has one home, so the
// letters that are one distinct text go together.
import ./sentences
import ./study { Study }
import ./tagging
import ./tally { Filters }
import ./themes { Themes }
import ./voices { Voice }

// Returns the campaigns that a letter can be moved to. Stances are never merged, even by hand.
pub fn destinations(study: Study, row: Int) -> List<Size> {
  require 0 <= row < study.letters.size
  claim every campaign: Size { result.has(campaign) == can_move(study, row, campaign) }

  sent = study.letters[row].submission
  if study.entries[row].campaign is not none or sentences.is_spacing(sent.text) { return [] }
  List
    .filled_by(study.campaigns.size, at => Size(at))
    .filter(at => study.campaigns[at].stance == sent.stance)
}

spec fn can_move(study: Study, row: Int, campaign: Int) -> Bool {
  study.letters.get(row) is some(letter)
    and study.entries[row].campaign is none
    and not sentences.is_spacing(letter.submission.text)
    and study.campaigns.get(campaign)?.stance == letter.submission.stance
}

// Counts the other letters that move and are put back with this one.
pub fn companions(study: Study, row: Int) -> Int {
  study.letters.count(letter => letter.text_speaker == study.letters[row].text_speaker) - 1
}

// Counts the submissions that pass the filters and were moved by hand.
pub fn count(study: Study, filters: Filters) -> Int {
  study.rows(filters).count(row => study.letters[row].is_moved)
}

pub fn move(study: Study, row: Int, campaign: Size) -> Study {
  require 0 <= row < study.letters.size and destinations(study, row).has(campaign)
  claim result.has_sent(study, row, campaign) and result.letters[row].is_moved
  claim result.differs_only_by_moves(study)

  study.regrouped(row, campaign, true)
}

pub fn put_back(study: Study, row: Int) -> Study {
  require 0 <= row < study.letters.size and study.letters[row].is_moved
  claim result.has_sent(study, row, none) and not result.letters[row].is_moved
  claim result.differs_only_by_moves(study)

  campaign = study.entries[row].campaign else panic("a moved letter is in a campaign")
  study.regrouped(row, campaign, false)
}

// What holds of one move holds of any number, so the rules below do too.
pub proof fn moves_add_up(begun: Study, earlier: Study, now: Study) {
  require earlier.differs_only_by_moves(begun), now.differs_only_by_moves(earlier)
  claim now.differs_only_by_moves(begun)
}

// Putting back every moved letter, in any order, gives the study that there was at first.
pub proof fn putting_all_back_undoes_them(begun: Study, now: Study) {
  require now.differs_only_by_moves(begun)
  require every letter in begun.letters { not letter.is_moved }
  require every letter in now.letters { not letter.is_moved }
  claim identical(now, begun)
}

// Unless a campaign or the single voices are chosen, moves change no count in the switch or in
// another chart, each of whose bars is such a count.
pub proof fn other_figures_stay(
  begun: Study,
  now: Study,
  themes: Themes,
  voice: Voice,
  filters: Filters,
) {
  require now.differs_only_by_moves(begun), filters.groups.is_empty()
  require tagging.apply(begun, themes) returns _, tagging.apply(now, themes) returns _

  spec before = tagging.apply(begun, themes).entries
  spec after = tagging.apply(now, themes).entries
  claim tally.split(after, voice, filters) == tally.split(before, voice, filters)

  tagging.moves_change_no_themes(begun, now, themes, voice)
  tally.groups_wait_to_be_chosen(after, before, voice, filters)
}
