// Everything that's worked out once from the submissions, before any filter is applied.
import unicode
import ./calendar { Calendar }
import ./concordance { Concordance }
import ./form_letter { Sentence }
import ./grouping { Grouping }
import ./matching
import ./passages { Passage }
import ./submission { Stance, Submission }
import ./tally { Dimension, Entry }
import ./voices
import ./words

// A submission, and what was found out about it. The speakers are rows.
pub data Letter {
  submission: Submission,
  passages: List<Passage>,
  person_speaker: Int,
  text_speaker: Int,
  is_moved: Bool = false,  // It stood alone until it was put in its campaign by hand.
}

pub data Campaign { stance: Stance, form: List<Sentence> }

// `letters` and `entries` have a row for each submission. The entries have no themes until
// `tagging.apply` gives them some.
pub type Study {
  pub readonly letters: List<Letter>,
  pub readonly entries: List<Entry>,
  pub readonly campaigns: List<Campaign>,
  pub readonly neighborhoods: List<Text>,
  pub readonly calendar: Calendar,
  pub readonly concordance: Concordance,
}
  claim @entries.size == @letters.size and @concordance.is_of(@letters)
  // These hold however many letters are tagged, or moved by hand.
  claim are_stances_apart(@letters, @entries, @campaigns)
  claim has_one_home_for_each_text(@letters, @entries)
  claim are_marked(@letters, @entries, @campaigns)
  claim have_common_wording(@letters, @entries, @campaigns)

// A letter is a single voice, or is in one campaign whose stance it shares.
spec fn are_stances_apart(letters: [Letter], entries: [Entry], campaigns: [Campaign]) -> Bool {
  entries.size == letters.size and every row, letter in letters {
    match entries[row].campaign {
      some(at) => campaigns.get(at)?.stance == letter.submission.stance
      none => not letter.is_moved
    }
  }
}

spec fn has_one_home_for_each_text(letters: [Letter], entries: [Entry]) -> Bool {
  opaque

  entries.size == letters.size and every a, first in letters {
    every b, second in letters {
      is_same_text = first.text_speaker == second.text_speaker
      is_same_text == (first.submission.distinct_text() == second.submission.distinct_text())
        and if is_same_text {
          entries[a].campaign == entries[b].campaign
            and first.is_moved == second.is_moved
            and first.submission.stance == second.submission.stance
        }
    }
  }
}

// Each letter is marked against its own campaign's wording, and a single voice against none.
spec fn are_marked(letters: [Letter], entries: [Entry], campaigns: [Campaign]) -> Bool {
  opaque

  entries.size == letters.size and every row, letter in letters {
    form = if entries[row].campaign is some(at) { campaigns.get(at)?.form[..] else [] } else { [] }
    passages.mark(letter.submission, form) returns _
      and letter.passages == passages.mark(letter.submission, form)
  }
}

// A campaign's wording depends only on who is in it now, and not on how they came there.
spec fn have_common_wording(letters: [Letter], entries: [Entry], campaigns: [Campaign]) -> Bool {
  opaque

  sent = letters.map(letter => letter.submission)
  entries.size == letters.size and every at, campaign in campaigns {
    campaign.form == form_letter.recover(sent, members(entries, at))
      and form_letter.is_common_wording(campaign.form, sent, members(entries, at))
  }
}

pub fn Study.new(submissions: [Submission]) -> Study {
  // Every submission is there, unchanged, and the charts count it under the stance that it stated.
  claim result.letters.size == submissions.size and result.entries.size == submissions.size
  claim every row in 0..submissions.size {
    result.letters[row].submission == submissions[row]
      and result.entries[row].stance == submissions[row].stance
  }

  // The date chart has it in its day's column, or under "Other dates" or "No date".
  claim every row, entry in result.entries {
    result.calendar.is_place_for(submissions[row].date, entry.period)
      and 0 <= entry.period < result.bins(:period)
  }

  // A campaign has at least three people.
  claim every at in 0..result.campaigns.size {
    matching.has_three_senders(submissions, members(result.entries, at))
  }

  // What the page quotes from is the letter exactly as it was written.
  claim every letter in result.letters {
    letter.passages.flat_map(passage => passage.text.bytes) == letter.submission.text.bytes
  }

  // Repeats are folded together by the same body that was cut into passages.
  claim every letter in result.letters { letter.body() == letter.submission.body() }

  claim every letter in result.letters { not letter.is_moved }
  claim counts_each_sender_once(result, submissions)
  claim counts_each_text_once(result, submissions)

  // Senders with different names are never counted as one person, whatever else they share.
  claim every first in result.letters {
    every second in result.letters {
      if first.submission.is_named_apart_from(second.submission) {
        first.person_speaker != second.person_speaker
      }
    }
  }

  // A person is charted at their latest submission, and a text at its first.
  claim every letter in result.letters {
    if letter.submission.seconds() is some(sent) {
      submissions[letter.person_speaker].seconds() is some(latest)
        and submissions[letter.text_speaker].seconds() is some(first)
        and first <= sent <= latest
    }
  }

  grouping = matching.group(submissions)
  campaigns = List.filled_by(grouping.stances.size, at => campaign_at(grouping, at))
  people = voices.speakers_for_people(submissions)
  texts = voices.speakers_for_texts(submissions)
  (neighborhoods, neighborhood_of) = number_neighborhoods(submissions)
  calendar = Calendar.covering(submissions.filter_map(submission => submission.date))
  letters = List.filled_by(submissions.size, row => Letter {
    submission: submissions[row],
    passages: passages.mark(submissions[row], form_of(campaigns, grouping.campaign_of[row])),
    person_speaker: people[row],
    text_speaker: texts[row],
  })

  entries = List.filled_by(submissions.size, row => Entry {
    stance: submissions[row].stance,
    neighborhood: neighborhood_of[row],
    period: calendar.period_of(submissions[row].date),
    campaign: grouping.campaign_of[row],
    speaks_for_person: people[row] == row,
    speaks_for_text: texts[row] == row,
  })

  concordance = Concordance(letters)
  Study { letters, entries, campaigns, neighborhoods, calendar, concordance }
}

pub spec fn members(entries: [Entry], campaign: Int) -> [Int] {
  range_list(0, entries.size).filter(row => entries[row].campaign == campaign)
}

pub proof fn same_members(entries: [Entry], others: [Entry], campaign: Int) {
  require entries.size == others.size
  require every row, entry in entries {
    (entry.campaign == campaign) == (others[row].campaign == campaign)
  }

  claim members(entries, campaign) == members(others, campaign)
}

// Every sender is counted as a person, and none is counted twice.
spec fn counts_each_sender_once(study: Study, sent: [Submission]) -> Bool {
  every row in 0..sent.size {
    speaker = study.letters[row].person_speaker
    0 <= speaker < sent.size
      and study.entries[speaker].speaks_for_person
      and sent[speaker].person(speaker) == sent[row].person(row)
      and every other in 0..sent.size {
        if study.entries[other].speaks_for_person
            and sent[other].person(other) == sent[row].person(row) {
          other == speaker
        }
      }
  }
}

// Every distinct text is counted, and none is counted twice.
spec fn counts_each_text_once(study: Study, sent: [Submission]) -> Bool {
  every row in 0..sent.size {
    speaker = study.letters[row].text_speaker
    0 <= speaker < sent.size
      and study.entries[speaker].speaks_for_text
      and sent[speaker].distinct_text() == sent[row].distinct_text()
      and every other in 0..sent.size {
        if study.entries[other].speaks_for_text
            and sent[other].distinct_text() == sent[row].distinct_text() {
          other == speaker
        }
      }
  }
}

fn campaign_at(grouping: Grouping, at: Int) -> Campaign {
  claim result.stance == grouping.stances[at]
  claim form_letter.is_common_wording(result.form, grouping.submissions, grouping.rows_in(at))
  claim result.form == form_letter.recover(grouping.submissions, grouping.rows_in(at))

  form = form_letter.recover(grouping.submissions, grouping.members(at))
  Campaign { stance: grouping.stances[at], form }
}

fn form_of(campaigns: [Campaign], campaign: Size?) -> [Sentence] {
  if campaign is some(at) { campaigns[at].form } else { [] }
}

// Returns the neighborhoods' names, with the busiest first, and each submission's place among them.
fn number_neighborhoods(submissions: [Submission]) -> (List<Text>, List<Int>) {
  claim result.1.size == submissions.size

  names = submissions.map(submission => {
    name = unicode.trim(submission.neighborhood)
    if name.is_empty() { "Not given" } else { name }
  })

  spellings = names.group_by(name => words.name_key(name))
  keys = spellings.keys().sorted_by(key => -spellings[key].size)
  var places = Map<Text, Int>()
  for at, key in keys { places[key] = at }
  (keys.map(key => Text(spellings[key][0])), names.map(name => places[words.name_key(name)]))
}

// This is the only way to change a study, so tagging and moves have to prove the type's claims.
internal fn Study.revised(
  self,
  take letters: List<Letter>,
  take entries: List<Entry>,
  take campaigns: List<Campaign>,
) -> Study {
  proved require @concordance.is_of(letters)
  proved require are_stances_apart(letters, entries, campaigns)
  proved require has_one_home_for_each_text(letters, entries)
  proved require are_marked(letters, entries, campaigns)
  proved require have_common_wording(letters, entries, campaigns)

  Study { ..self, letters, entries, campaigns }
}

// Returns how many bins a chart has.
pub fn Study.bins(self, dimension: Dimension) -> Int {
  match dimension {
    :stance => Stance.all.size
    :neighborhood => @neighborhoods.size
    :period => @calendar.other_dates() + 1
    :group => @campaigns.size + 1
  }
}

// Whether a letter has something to quote. That's a sentence that its sender added or changed,
// which may be one of the form's own answers in place of another.
pub fn Letter.has_own_words(self) -> Bool { @passages.any(passage => passage.is_personal()) }

// Returns the submission's body, without searching for its signature again.
// `Study.new` and a move claim that it's the same.
pub fn Letter.body(self) -> Str {
  signature =
    @passages.last_where(passage => passage.role == :signature) else return @submission.text
  @submission.text.trim_suffix(signature.text)
}
