// Moves a single voice into a campaign by hand, and puts it back. A distinct text has one home, so
// all its letters go together.
import ./concordance { Concordance }
import ./counting
import ./form_letter { Sentence }
import ./matching
import ./passages
import ./sentences
import ./study { Letter, Study, members, same_members }
import ./submission { Submission }
import ./tagging
import ./tally { Entry, Filters }
import ./themes { Themes }
import ./voices { Voice }

part proofs/moves

// Returns the campaigns that a letter can be moved to. Stances are never merged, even by hand.
pub fn destinations(study: Study, row: Int) -> List<Size> {
  require 0 <= row < study.letters.size
  claim every campaign: Size { result.has(campaign) == can_move(study, row, campaign) }

  sent = study.letters[row].submission
  if study.entries[row].campaign is not none or sentences.is_spacing(sent.text) { return [] }
  List
    .filled_by(study.campaigns.size, at => Size(at))
    .filter(at => study.campaigns[at].stance == sent.stance)
}

spec fn can_move(study: Study, row: Int, campaign: Int) -> Bool {
  study.letters.get(row) is some(letter)
    and study.entries[row].campaign is none
    and not sentences.is_spacing(letter.submission.text)
    and study.campaigns.get(campaign)?.stance == letter.submission.stance
}

// Counts the other letters that move and are put back with this one.
pub fn companions(study: Study, row: Int) -> Int {
  study.letters.count(letter => letter.text_speaker == study.letters[row].text_speaker) - 1
}

// Counts the submissions that pass the filters and were moved by hand.
pub fn count(study: Study, filters: Filters) -> Int {
  counting.rows(study, filters).count(row => study.letters[row].is_moved)
}

pub fn move(study: Study, row: Int, campaign: Size) -> Study {
  require 0 <= row < study.letters.size and destinations(study, row).has(campaign)
  claim has_sent(result, study, row, campaign) and result.letters[row].is_moved
  claim differ_only_by_moves(result, study)

  send(study, row, campaign)
}

pub fn put_back(study: Study, row: Int) -> Study {
  require 0 <= row < study.letters.size and study.letters[row].is_moved
  claim has_sent(result, study, row, none) and not result.letters[row].is_moved
  claim differ_only_by_moves(result, study)

  send(study, row, none)
}

// Gives the chosen row's text a new home, and works out again the campaign that it joins or leaves.
fn send(study: Study, chosen: Int, home: Size?) -> Study {
  require 0 <= chosen < study.letters.size
  proved require match home {
    some(campaign) => can_move(study, chosen, campaign)
    none => study.letters[chosen].is_moved
  }

  claim differ_only_by_moves(result, study) and has_sent(result, study, chosen, home)
  claim every letter in result.letters { letter.body() == letter.submission.body() }

  affected = (home else study.entries[chosen].campaign) else panic("a moved letter has a campaign")
  text_speaker = study.letters[chosen].text_speaker
  entries = List.filled_by(study.entries.size, row => {
    is_moving = study.letters[row].text_speaker == text_speaker
    if is_moving { Entry { ..study.entries[row], campaign: home } } else { study.entries[row] }
  })

  form = common_wording(study.letters, entries, affected)
  var campaigns = study.campaigns
  campaigns[affected].form = form

  // Marking is slow, and one letter seldom changes the wording of a large campaign.
  is_reworded = form != study.campaigns[affected].form
  letters = List.filled_by(study.letters.size, row => {
    letter = study.letters[row]
    if letter.text_speaker == text_speaker {
      is_moved = home is not none
      Letter { ..marked(letter, if is_moved { form[..] } else { [] }), is_moved }
    } else if is_reworded and entries[row].campaign == affected {
      marked(letter, form)
    } else {
      letter
    }
  })

  prove every letter in study.letters { passages.is_cut_from(letter.passages, letter.submission) }
  prove every letter in study.letters { letter.body() == letter.submission.body() }
  prove every row, letter in letters {
    passages.have_same_sentences(letter.passages, study.letters[row].passages)
  }

  prove every row, letter in study.letters {
    if letter.text_speaker == text_speaker {
      letter.submission.stance == study.letters[chosen].submission.stance
        and study.entries[row].campaign == study.entries[chosen].campaign
    }
  }

  proof places_still_hold(study.concordance, study.letters, letters)
  prove letters.map(letter => letter.submission) == study.letters.map(letter => letter.submission)
  prove every other in 0..campaigns.size {
    if other != affected { members(entries, other) == members(study.entries, other) }
  } by {
    if other != affected { same_members(entries, study.entries, other) }
  }

  study.revised(letters, entries, campaigns)
}

fn common_wording(letters: [Letter], entries: [Entry], campaign: Int) -> List<Sentence> {
  require letters.size == entries.size
  spec sent = letters.map(letter => letter.submission)
  claim result == form_letter.recover(sent, members(entries, campaign))
  claim form_letter.is_common_wording(result, sent, members(entries, campaign))

  var rows = List<Int>()
  for row, entry in entries {
    if entry.campaign == campaign { rows.push(row) }
  }

  submissions = letters.map(letter => copy letter.submission)
  prove rows == members(entries, campaign)
  form_letter.recover(submissions, rows)
}

fn marked(letter: Letter, form: [Sentence]) -> Letter {
  claim result == Letter { ..letter, passages: passages.mark(letter.submission, form) }
  claim result.body() == letter.submission.body()
  claim if passages.is_cut_from(letter.passages, letter.submission) {
    passages.have_same_sentences(result.passages, letter.passages)
  }

  Letter { ..letter, passages: passages.mark(letter.submission, form) }
}

// Whether the chosen row's distinct text is now in `campaign`, and no other letter has moved.
spec fn has_sent(now: Study, before: Study, chosen: Int, campaign: Size?) -> Bool {
  require 0 <= chosen < before.letters.size

  now.entries.size == before.entries.size and every row, letter in before.letters {
    is_same_text =
      letter.submission.distinct_text() == before.letters[chosen].submission.distinct_text()
    now.entries[row].campaign == if is_same_text { campaign } else { before.entries[row].campaign }
  }
}

// Whether everyone's words are the same, and their place in every chart but that of the campaigns.
// Those keep their numbers, and all the letters that the page gave them.
pub spec fn differ_only_by_moves(now: Study, before: Study) -> Bool {
  now.letters.size == before.letters.size
    and now.campaigns.size == before.campaigns.size
    and identical(now.neighborhoods, before.neighborhoods)
    and identical(now.calendar, before.calendar)
    and identical(now.concordance, before.concordance)
    and (every at, campaign in now.campaigns { campaign.stance == before.campaigns[at].stance })
    and every row, letter in now.letters {
      was = before.letters[row]
      letter == Letter { ..was, passages: letter.passages, is_moved: letter.is_moved }
        and passages.have_same_sentences(letter.passages, was.passages)
        and now.entries[row] == Entry { ..before.entries[row], campaign: now.entries[row].campaign }
        and found_campaign(now, row) == found_campaign(before, row)
    }
}

// Returns the campaign that the page gave a letter, before any move.
spec fn found_campaign(study: Study, row: Int) -> Size? {
  require 0 <= row < study.letters.size

  if study.letters[row].is_moved { none } else { study.entries[row].campaign }
}
