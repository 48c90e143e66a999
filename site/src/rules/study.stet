// Everything that's worked out once from the submissions, before any filter is applied.
import unicode
import ./calendar { Calendar }
import ./concordance { Concordance }
import ./form_letter { Sentence }
import ./grouping { Grouping }
import ./matching
import ./passages { Passage }
import ./submission { Stance, Submission }
import ./tally { Dimension, Entry, Filters, Raised, Split }
import ./voices { Voice }
import ./words

// A submission, and what was found out about it. The speakers are rows.
pub data Letter {
  submission: Submission,
  passages: List<Passage>,
  person_speaker: Int,
  text_speaker: Int,
  is_moved: Bool = false,  // It stood alone until it was put in its campaign by hand.
}

pub data Campaign { stance: Stance, form: List<Sentence> }

// `letters` and `entries` have a row for each submission. The groups are the campaigns, and then
// one more for the single voices. The entries have no themes until `tagging.apply` gives them some.
pub type Study {
  pub readonly letters: List<Letter>,
  pub readonly entries: List<Entry>,
  pub readonly campaigns: List<Campaign>,
  pub readonly neighborhoods: List<Text>,
  pub readonly calendar: Calendar,
  pub readonly concordance: Concordance,
}
  claim @entries.size == @letters.size and @concordance.is_of(@letters)

pub fn Study.new(submissions: [Submission]) -> Study {
  // Every submission is there, unchanged, and the charts count it under the stance that it stated.
  claim result.letters.size == submissions.size and result.entries.size == submissions.size
  claim every row in 0..submissions.size {
    result.letters[row].submission == submissions[row]
      and result.entries[row].stance == submissions[row].stance
  }

  // It's either a single voice or in one campaign, whose stance it shares.
  claim every entry in result.entries {
    entry.group == result.singles() or result.campaigns.get(entry.group)?.stance == entry.stance
  }

  // The date chart has it in its day's column, or under "Other dates" or "No date".
  claim every row, entry in result.entries {
    result.calendar.is_place_for(submissions[row].date, entry.period)
      and 0 <= entry.period < result.bins(:period)
  }

  // A campaign has at least three people, and one wording has one home.
  claim every group in 0..result.campaigns.size {
    matching.has_three_senders(submissions, members(result.entries, group))
  }

  claim every a, first in submissions {
    every b, second in submissions {
      if first.wording() == second.wording() { result.entries[a].group == result.entries[b].group }
    }
  }

  // What the page quotes from is the letter exactly as it was written.
  claim every letter in result.letters {
    letter.passages.flat_map(passage => passage.text.bytes) == letter.submission.text.bytes
  }

  // Each letter is marked against its own campaign's wording, and a single voice against none.
  claim every row in 0..submissions.size {
    group = result.entries[row].group
    form = if group == result.singles() { [] } else { result.campaigns[group].form[..] }
    result.letters[row].passages == passages.mark(submissions[row], form)
  }

  // Repeats are folded together by the same body that was cut into passages.
  claim every letter in result.letters { letter.body() == letter.submission.body() }

  // A campaign's common wording is the sentences that most of its own senders used.
  claim every group, campaign in result.campaigns {
    form_letter.is_common_wording(campaign.form, submissions, members(result.entries, group))
  }

  claim counts_each_sender_once(result, submissions)
  claim counts_each_wording_once(result, submissions)

  // Senders with different names are never counted as one person, whatever else they share.
  claim every first in result.letters {
    every second in result.letters {
      if first.submission.is_named_apart_from(second.submission) {
        first.person_speaker != second.person_speaker
      }
    }
  }

  // A person is charted at their latest submission, and a text at its first.
  claim every letter in result.letters {
    if letter.submission.seconds() is some(sent) {
      submissions[letter.person_speaker].seconds() is some(latest)
        and submissions[letter.text_speaker].seconds() is some(first)
        and first <= sent <= latest
    }
  }

  grouping = matching.group(submissions)
  campaigns = List.filled_by(grouping.stances.size, at => campaign_at(grouping, at))
  people = voices.speakers_for_people(submissions)
  texts = voices.speakers_for_texts(submissions)
  (neighborhoods, neighborhood_of) = number_neighborhoods(submissions)
  calendar = Calendar.covering(submissions.filter_map(submission => submission.date))
  letters = List.filled_by(submissions.size, row => Letter {
    submission: submissions[row],
    passages: passages.mark(submissions[row], form_of(campaigns, grouping.campaign_of[row])),
    person_speaker: people[row],
    text_speaker: texts[row],
  })

  entries = List.filled_by(submissions.size, row => Entry {
    stance: submissions[row].stance,
    neighborhood: neighborhood_of[row],
    period: calendar.period_of(submissions[row].date),
    group: grouping.campaign_of[row] else campaigns.size,
    speaks_for_person: people[row] == row,
    speaks_for_text: texts[row] == row,
  })

  concordance = Concordance(letters)
  Study { letters, entries, campaigns, neighborhoods, calendar, concordance }
}

spec fn members(entries: [Entry], group: Int) -> [Int] {
  range_list(0, entries.size).filter(row => entries[row].group == group)
}

// Every sender is counted as a person, and none is counted twice.
spec fn counts_each_sender_once(study: Study, sent: [Submission]) -> Bool {
  every row in 0..sent.size {
    speaker = study.letters[row].person_speaker
    0 <= speaker < sent.size
      and study.entries[speaker].speaks_for_person
      and sent[speaker].person(speaker) == sent[row].person(row)
      and every other in 0..sent.size {
        if study.entries[other].speaks_for_person
            and sent[other].person(other) == sent[row].person(row) {
          other == speaker
        }
      }
  }
}

// Every wording is counted as a text, and none is counted twice.
spec fn counts_each_wording_once(study: Study, sent: [Submission]) -> Bool {
  every row in 0..sent.size {
    speaker = study.letters[row].text_speaker
    0 <= speaker < sent.size
      and study.entries[speaker].speaks_for_text
      and sent[speaker].wording() == sent[row].wording()
      and every other in 0..sent.size {
        if study.entries[other].speaks_for_text and sent[other].wording() == sent[row].wording() {
          other == speaker
        }
      }
  }
}

fn campaign_at(grouping: Grouping, at: Int) -> Campaign {
  claim result.stance == grouping.stances[at]
  claim form_letter.is_common_wording(result.form, grouping.submissions, grouping.rows_in(at))

  form = form_letter.recover(grouping.submissions, grouping.members(at))
  Campaign { stance: grouping.stances[at], form }
}

fn form_of(campaigns: [Campaign], campaign: Int?) -> [Sentence] {
  if campaign is some(at) { campaigns[at].form } else { [] }
}

// Returns the neighborhoods' names, with the busiest first, and each submission's place among them.
fn number_neighborhoods(submissions: [Submission]) -> (List<Text>, List<Int>) {
  claim result.1.size == submissions.size

  names = submissions.map(submission => {
    name = unicode.trim(submission.neighborhood)
    if name.is_empty() { "Not given" } else { name }
  })

  spellings = names.group_by(name => words.name_key(name))
  keys = spellings.keys().sorted_by(key => -spellings[key].size)
  var places = Map<Text, Int>()
  for at, key in keys { places[key] = at }
  (keys.map(key => Text(spellings[key][0])), names.map(name => places[words.name_key(name)]))
}

// `raised` has each row's themes.
pub fn Study.with_themes(self, raised: [Raised]) -> Study {
  require raised.size == @entries.size
  claim every row, entry in result.entries { entry.themes == raised[row] }
  claim result.differs_only_in_themes(self)

  entries = List.filled_by(@entries.size, row => Entry { ..@entries[row], themes: raised[row] })
  Study { ..self, entries }
}

// Whether every letter, quotation and campaign is the same, and everyone's place in the other
// charts.
pub spec fn Study.differs_only_in_themes(self, other: Study) -> Bool {
  identical(@letters, other.letters)
    and identical(@campaigns, other.campaigns)
    and identical(@neighborhoods, other.neighborhoods)
    and identical(@calendar, other.calendar)
    and identical(@concordance, other.concordance)
    and every row, entry in @entries {
      entry == Entry { ..other.entries[row], themes: entry.themes }
    }
}

// Returns the study with a text's letters taken from the single voices into a campaign, or back.
pub fn Study.regrouped(self, text_speaker: Int, campaign: Int, is_moved: Bool) -> Study {
  group = if is_moved { campaign } else { @singles() }
  entries = List.filled_by(@entries.size, row => {
    is_moving = @letters[row].text_speaker == text_speaker
    if is_moving { Entry { ..@entries[row], group } } else { @entries[row] }
  })

  rows = List.filled_by(entries.size, row => row).filter(row => entries[row].group == campaign)
  form = form_letter.recover(@letters.map(letter => copy letter.submission), rows)
  var campaigns = @campaigns
  campaigns[campaign].form = form

  // Marking is slow, and one letter seldom changes the wording of a large campaign.
  is_reworded = form != @campaigns[campaign].form
  letters = List.filled_by(@letters.size, row => {
    letter = @letters[row]
    if letter.text_speaker == text_speaker {
      Letter { ..letter.marked(if is_moved { form[..] } else { [] }), is_moved }
    } else if is_reworded and entries[row].group == campaign {
      letter.marked(form)
    } else {
      letter
    }
  })

  Study { ..self, letters, entries, campaigns }
}

fn Letter.marked(self, form: [Sentence]) -> Letter {
  Letter { ..self, passages: passages.mark(@submission, form) }
}

// Returns the group of those who stand alone.
pub fn Study.singles(self) -> Int { @campaigns.size }

pub fn Study.bins(self, dimension: Dimension) -> Int {
  match dimension {
    :stance => Stance.all.size
    :neighborhood => @neighborhoods.size
    :period => @calendar.other_dates() + 1
    :group => @singles() + 1
  }
}

pub fn Study.bars(self, voice: Voice, filters: Filters, dimension: Dimension) -> List<Split> {
  // Each bar is what the page would count if just that bar were chosen.
  claim result.size == @bins(dimension)
  claim every bin, bar in result {
    every stance: Stance {
      bar.of(stance) == tally.split(@entries, voice, filters.choosing(dimension, [bin])).of(stance)
    }
  }

  tally.bars(@entries, voice, filters, dimension, @bins(dimension))
}

// Returns how many submissions each group has.
pub fn Study.sizes(self) -> List<Int> {
  @bars(:submissions, Filters {}, :group).map(bar => bar.total())
}

// Campaigns keep their numbers when letters are moved, so this isn't always the first.
pub fn Study.largest_campaign(self) -> Int? {
  sizes = @sizes()
  List.filled_by(@campaigns.size, at => at).min_by(at => (-sizes[at], at))
}

// Returns the rows that pass the filters by their own themes, whether or not they're counted as a
// voice.
pub fn Study.rows(self, filters: Filters) -> List<Int> {
  claim every row in result {
    0 <= row < @entries.size and filters.admits(@entries[row], :submissions)
  }

  claim every row in 0..@entries.size {
    if filters.admits(@entries[row], :submissions) { result.has(row) }
  }

  claim every at in 1..result.size { result[at - 1] < result[at] }

  var rows = List<Int>()
  for row, entry in @entries {
    if filters.admits(entry, :submissions) { rows.push(row) }
  }

  rows
}

// Whether a letter has a sentence that isn't in its campaign's common wording.
pub fn Letter.has_own_words(self) -> Bool { @passages.any(passage => passage.is_personal()) }

// Returns the submission's body, without searching for its signature again.
// `Study.new` claims that it's the same.
pub fn Letter.body(self) -> Str {
  signature =
    @passages.last_where(passage => passage.role == :signature) else return @submission.text
  @submission.text.trim_suffix(signature.text)
}
