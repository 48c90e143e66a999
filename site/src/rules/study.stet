// Everything that's worked out once from the submissions, before any filter is applied.
import unicode
import ./calendar { Calendar }
import ./concordance { Concordance }
import ./form_letter { Sentence }
import ./grouping { Grouping }
import ./matching
import ./passages { Passage }
import ./submission { Stance, Submission }
import ./tally { Dimension, Entry, Filters, Raised, Split }
import ./voices { Voice }
import ./words

part proofs/study

// A submission, and what was found out about it. The speakers are rows.
pub data Letter {
  submission: Submission,
  passages: List<Passage>,
  person_speaker: Int,
  text_speaker: Int,
  is_moved: Bool = false,  // It stood alone until it was put in its campaign by hand.
}

pub data Campaign { stance: Stance, form: List<Sentence> }

// `letters` and `entries` have a row for each submission. The groups are the campaigns, and then
// one more for the single voices. The entries have no themes until `tagging.apply` gives them some.
pub type Study {
  pub readonly letters: List<Letter>,
  pub readonly entries: List<Entry>,
  pub readonly campaigns: List<Campaign>,
  pub readonly neighborhoods: List<Text>,
  pub readonly calendar: Calendar,
  pub readonly concordance: Concordance,
}
  claim @entries.size == @letters.size and @concordance.is_of(@letters)
  // These hold however many letters are moved by hand.
  claim are_stances_apart(@letters, @entries, @campaigns)
  claim has_one_home_for_each_text(@letters, @entries)
  claim are_marked(@letters, @entries, @campaigns)
  claim have_common_wording(@letters, @entries, @campaigns)

// A letter is a single voice, or is in one campaign whose stance it shares.
spec fn are_stances_apart(letters: [Letter], entries: [Entry], campaigns: [Campaign]) -> Bool {
  entries.size == letters.size and every row, letter in letters {
    group = entries[row].group
    if group == campaigns.size {
      not letter.is_moved
    } else {
      campaigns.get(group)?.stance == letter.submission.stance
    }
  }
}

spec fn has_one_home_for_each_text(letters: [Letter], entries: [Entry]) -> Bool {
  opaque

  entries.size == letters.size and every a, first in letters {
    every b, second in letters {
      is_same_text = first.text_speaker == second.text_speaker
      is_same_text == (first.submission.wording() == second.submission.wording())
        and if is_same_text {
          entries[a].group == entries[b].group
            and first.is_moved == second.is_moved
            and first.submission.stance == second.submission.stance
        }
    }
  }
}

// Each letter is marked against its own campaign's wording, and a single voice against none.
spec fn are_marked(letters: [Letter], entries: [Entry], campaigns: [Campaign]) -> Bool {
  opaque

  entries.size == letters.size and every row, letter in letters {
    form = if campaigns.get(entries[row].group) is some(campaign) { campaign.form[..] } else { [] }
    passages.mark(letter.submission, form) returns _
      and letter.passages == passages.mark(letter.submission, form)
  }
}

// A campaign's wording depends only on who is in it now, and not on how they came there.
spec fn have_common_wording(letters: [Letter], entries: [Entry], campaigns: [Campaign]) -> Bool {
  opaque

  sent = letters.map(letter => letter.submission)
  entries.size == letters.size and every group, campaign in campaigns {
    campaign.form == form_letter.recover(sent, members(entries, group))
      and form_letter.is_common_wording(campaign.form, sent, members(entries, group))
  }
}

pub fn Study.new(submissions: [Submission]) -> Study {
  // Every submission is there, unchanged, and the charts count it under the stance that it stated.
  claim result.letters.size == submissions.size and result.entries.size == submissions.size
  claim every row in 0..submissions.size {
    result.letters[row].submission == submissions[row]
      and result.entries[row].stance == submissions[row].stance
  }

  // It's either a single voice or in one campaign, whose stance it shares.
  claim every entry in result.entries {
    entry.group == result.singles() or result.campaigns.get(entry.group)?.stance == entry.stance
  }

  // The date chart has it in its day's column, or under "Other dates" or "No date".
  claim every row, entry in result.entries {
    result.calendar.is_place_for(submissions[row].date, entry.period)
      and 0 <= entry.period < result.bins(:period)
  }

  // A campaign has at least three people, and one wording has one home.
  claim every group in 0..result.campaigns.size {
    matching.has_three_senders(submissions, members(result.entries, group))
  }

  claim every a, first in submissions {
    every b, second in submissions {
      if first.wording() == second.wording() { result.entries[a].group == result.entries[b].group }
    }
  }

  // What the page quotes from is the letter exactly as it was written.
  claim every letter in result.letters {
    letter.passages.flat_map(passage => passage.text.bytes) == letter.submission.text.bytes
  }

  // Each letter is marked against its own campaign's wording, and a single voice against none.
  claim every row in 0..submissions.size {
    group = result.entries[row].group
    form = if group == result.singles() { [] } else { result.campaigns[group].form[..] }
    result.letters[row].passages == passages.mark(submissions[row], form)
  }

  // Repeats are folded together by the same body that was cut into passages.
  claim every letter in result.letters { letter.body() == letter.submission.body() }

  // A campaign's common wording is the sentences that most of its own senders used.
  claim every group, campaign in result.campaigns {
    form_letter.is_common_wording(campaign.form, submissions, members(result.entries, group))
  }

  claim every letter in result.letters { not letter.is_moved }
  claim counts_each_sender_once(result, submissions)
  claim counts_each_wording_once(result, submissions)

  // Senders with different names are never counted as one person, whatever else they share.
  claim every first in result.letters {
    every second in result.letters {
      if first.submission.is_named_apart_from(second.submission) {
        first.person_speaker != second.person_speaker
      }
    }
  }

  // A person is charted at their latest submission, and a text at its first.
  claim every letter in result.letters {
    if letter.submission.seconds() is some(sent) {
      submissions[letter.person_speaker].seconds() is some(latest)
        and submissions[letter.text_speaker].seconds() is some(first)
        and first <= sent <= latest
    }
  }

  grouping = matching.group(submissions)
  campaigns = List.filled_by(grouping.stances.size, at => campaign_at(grouping, at))
  people = voices.speakers_for_people(submissions)
  texts = voices.speakers_for_texts(submissions)
  (neighborhoods, neighborhood_of) = number_neighborhoods(submissions)
  calendar = Calendar.covering(submissions.filter_map(submission => submission.date))
  letters = List.filled_by(submissions.size, row => Letter {
    submission: submissions[row],
    passages: passages.mark(submissions[row], form_of(campaigns, grouping.campaign_of[row])),
    person_speaker: people[row],
    text_speaker: texts[row],
  })

  entries = List.filled_by(submissions.size, row => Entry {
    stance: submissions[row].stance,
    neighborhood: neighborhood_of[row],
    period: calendar.period_of(submissions[row].date),
    group: grouping.campaign_of[row] else campaigns.size,
    speaks_for_person: people[row] == row,
    speaks_for_text: texts[row] == row,
  })

  concordance = Concordance(letters)
  Study { letters, entries, campaigns, neighborhoods, calendar, concordance }
}

spec fn members(entries: [Entry], group: Int) -> [Int] {
  range_list(0, entries.size).filter(row => entries[row].group == group)
}

// Every sender is counted as a person, and none is counted twice.
spec fn counts_each_sender_once(study: Study, sent: [Submission]) -> Bool {
  every row in 0..sent.size {
    speaker = study.letters[row].person_speaker
    0 <= speaker < sent.size
      and study.entries[speaker].speaks_for_person
      and sent[speaker].person(speaker) == sent[row].person(row)
      and every other in 0..sent.size {
        if study.entries[other].speaks_for_person
            and sent[other].person(other) == sent[row].person(row) {
          other == speaker
        }
      }
  }
}

// Every wording is counted as a text, and none is counted twice.
spec fn counts_each_wording_once(study: Study, sent: [Submission]) -> Bool {
  every row in 0..sent.size {
    speaker = study.letters[row].text_speaker
    0 <= speaker < sent.size
      and study.entries[speaker].speaks_for_text
      and sent[speaker].wording() == sent[row].wording()
      and every other in 0..sent.size {
        if study.entries[other].speaks_for_text and sent[other].wording() == sent[row].wording() {
          other == speaker
        }
      }
  }
}

fn campaign_at(grouping: Grouping, at: Int) -> Campaign {
  claim result.stance == grouping.stances[at]
  claim form_letter.is_common_wording(result.form, grouping.submissions, grouping.rows_in(at))
  claim result.form == form_letter.recover(grouping.submissions, grouping.rows_in(at))

  form = form_letter.recover(grouping.submissions, grouping.members(at))
  Campaign { stance: grouping.stances[at], form }
}

fn form_of(campaigns: [Campaign], campaign: Int?) -> [Sentence] {
  if campaign is some(at) { campaigns[at].form } else { [] }
}

// Returns the neighborhoods' names, with the busiest first, and each submission's place among them.
fn number_neighborhoods(submissions: [Submission]) -> (List<Text>, List<Int>) {
  claim result.1.size == submissions.size

  names = submissions.map(submission => {
    name = unicode.trim(submission.neighborhood)
    if name.is_empty() { "Not given" } else { name }
  })

  spellings = names.group_by(name => words.name_key(name))
  keys = spellings.keys().sorted_by(key => -spellings[key].size)
  var places = Map<Text, Int>()
  for at, key in keys { places[key] = at }
  (keys.map(key => Text(spellings[key][0])), names.map(name => places[words.name_key(name)]))
}

// `raised` has each row's themes.
pub fn Study.with_themes(self, raised: [Raised]) -> Study {
  require raised.size == @entries.size
  claim every row, entry in result.entries { entry.themes == raised[row] }
  claim result.differs_only_in_themes(self)

  entries = List.filled_by(@entries.size, row => Entry { ..@entries[row], themes: raised[row] })
  prove every group in 0..@campaigns.size {
    members(entries, group) == members(@entries, group)
  } by {
    same_members(entries, @entries, group)
  }

  Study { ..self, entries }
}

// Whether every letter, quotation and campaign is the same, and everyone's place in the other
// charts.
pub spec fn Study.differs_only_in_themes(self, other: Study) -> Bool {
  identical(@letters, other.letters)
    and identical(@campaigns, other.campaigns)
    and identical(@neighborhoods, other.neighborhoods)
    and identical(@calendar, other.calendar)
    and identical(@concordance, other.concordance)
    and every row, entry in @entries {
      entry == Entry { ..other.entries[row], themes: entry.themes }
    }
}

// Returns the study with the chosen row's text taken from the single voices into a campaign, or
// back.
pub fn Study.regrouped(self, chosen: Int, campaign: Int, is_moved: Bool) -> Study {
  require 0 <= chosen < @letters.size and 0 <= campaign < @campaigns.size
  require @campaigns[campaign].stance == @letters[chosen].submission.stance
  require @letters[chosen].is_moved != is_moved
  require @entries[chosen].group == if is_moved { @singles() } else { campaign }
  claim result.differs_only_by_moves(self)
  claim result.has_sent(self, chosen, if is_moved { campaign } else { @singles() })
  claim every letter in result.letters { letter.body() == letter.submission.body() }

  text_speaker = @letters[chosen].text_speaker
  group = if is_moved { campaign } else { @singles() }
  entries = List.filled_by(@entries.size, row => {
    is_moving = @letters[row].text_speaker == text_speaker
    if is_moving { Entry { ..@entries[row], group } } else { @entries[row] }
  })

  form = wording_of(@letters, entries, campaign)
  var campaigns = @campaigns
  campaigns[campaign].form = form

  // Marking is slow, and one letter seldom changes the wording of a large campaign.
  is_reworded = form != @campaigns[campaign].form
  letters = List.filled_by(@letters.size, row => {
    letter = @letters[row]
    if letter.text_speaker == text_speaker {
      Letter { ..letter.marked(if is_moved { form[..] } else { [] }), is_moved }
    } else if is_reworded and entries[row].group == campaign {
      letter.marked(form)
    } else {
      letter
    }
  })

  prove every letter in @letters { passages.is_cut_from(letter.passages, letter.submission) }
  prove every row, letter in letters {
    passages.have_same_sentences(letter.passages, @letters[row].passages)
  }

  prove every letter in @letters {
    if letter.text_speaker == text_speaker {
      letter.submission.stance == @letters[chosen].submission.stance
    }
  }

  proof places_still_hold(@concordance, @letters, letters)
  prove letters.map(letter => letter.submission) == @letters.map(letter => letter.submission)
  prove every other in 0..campaigns.size {
    if other != campaign { members(entries, other) == members(@entries, other) }
  } by {
    if other != campaign { same_members(entries, @entries, other) }
  }

  Study { ..self, letters, entries, campaigns }
}

fn wording_of(letters: [Letter], entries: [Entry], campaign: Int) -> List<Sentence> {
  require letters.size == entries.size
  spec sent = letters.map(letter => letter.submission)
  claim result == form_letter.recover(sent, members(entries, campaign))
  claim form_letter.is_common_wording(result, sent, members(entries, campaign))

  var rows = List<Int>()
  for row, entry in entries {
    if entry.group == campaign { rows.push(row) }
  }

  submissions = letters.map(letter => copy letter.submission)
  prove rows == members(entries, campaign)
  form_letter.recover(submissions, rows)
}

fn Letter.marked(self, form: [Sentence]) -> Letter {
  claim result == Letter { ..self, passages: passages.mark(@submission, form) }
  claim if passages.is_cut_from(@passages, @submission) {
    passages.have_same_sentences(result.passages, @passages)
  }

  Letter { ..self, passages: passages.mark(@submission, form) }
}

// Whether the letters with the chosen row's wording are now in `group`, and no other has moved.
pub spec fn Study.has_sent(self, before: Study, chosen: Int, group: Int) -> Bool {
  require 0 <= chosen < before.letters.size

  @entries.size == before.entries.size and every row, letter in before.letters {
    is_same_text = letter.submission.wording() == before.letters[chosen].submission.wording()
    @entries[row].group == if is_same_text { group } else { before.entries[row].group }
  }
}

// Whether everyone's words are the same, and their place in every chart but that of the campaigns.
// Those keep their numbers, and all the letters that the page gave them.
pub spec fn Study.differs_only_by_moves(self, other: Study) -> Bool {
  @letters.size == other.letters.size
    and @campaigns.size == other.campaigns.size
    and identical(@neighborhoods, other.neighborhoods)
    and identical(@calendar, other.calendar)
    and identical(@concordance, other.concordance)
    and (every at, campaign in @campaigns { campaign.stance == other.campaigns[at].stance })
    and every row, letter in @letters {
      was = other.letters[row]
      letter == Letter { ..was, passages: letter.passages, is_moved: letter.is_moved }
        and passages.have_same_sentences(letter.passages, was.passages)
        and @entries[row] == Entry { ..other.entries[row], group: @entries[row].group }
        and @found_group(row) == other.found_group(row)
    }
}

// No move can leave a campaign with fewer than three people.
pub proof fn campaigns_keep_their_senders(
  begun: Study,
  now: Study,
  sent: [Submission],
  group: Int,
) {
  require now.differs_only_by_moves(begun), 0 <= group < begun.campaigns.size
  require every letter in begun.letters { not letter.is_moved }
  require matching.has_three_senders(sent, members(begun.entries, group))
  claim matching.has_three_senders(sent, members(now.entries, group))

  prove every row in members(begun.entries, group) { members(now.entries, group).has(row) }
}

// Returns the group that the page gave a letter, before any move.
spec fn Study.found_group(self, row: Int) -> Int {
  require 0 <= row < @letters.size

  if @letters[row].is_moved { @singles() } else { @entries[row].group }
}

// Returns the group of those who stand alone.
pub fn Study.singles(self) -> Int { @campaigns.size }

pub fn Study.bins(self, dimension: Dimension) -> Int {
  match dimension {
    :stance => Stance.all.size
    :neighborhood => @neighborhoods.size
    :period => @calendar.other_dates() + 1
    :group => @singles() + 1
  }
}

pub fn Study.bars(self, voice: Voice, filters: Filters, dimension: Dimension) -> List<Split> {
  // Each bar is what the page would count if just that bar were chosen.
  claim result.size == @bins(dimension)
  claim every bin, bar in result {
    every stance: Stance {
      bar.of(stance) == tally.split(@entries, voice, filters.choosing(dimension, [bin])).of(stance)
    }
  }

  tally.bars(@entries, voice, filters, dimension, @bins(dimension))
}

// Returns how many submissions each group has.
pub fn Study.sizes(self) -> List<Int> {
  @bars(:submissions, Filters {}, :group).map(bar => bar.total())
}

// Campaigns keep their numbers when letters are moved, so this isn't always the first.
pub fn Study.largest_campaign(self) -> Int? {
  sizes = @sizes()
  List.filled_by(@campaigns.size, at => at).min_by(at => (-sizes[at], at))
}

// Returns the rows that pass the filters by their own themes, whether or not they're counted as a
// voice.
pub fn Study.rows(self, filters: Filters) -> List<Int> {
  claim every row in result {
    0 <= row < @entries.size and filters.admits(@entries[row], :submissions)
  }

  claim every row in 0..@entries.size {
    if filters.admits(@entries[row], :submissions) { result.has(row) }
  }

  claim every at in 1..result.size { result[at - 1] < result[at] }

  var rows = List<Int>()
  for row, entry in @entries {
    if filters.admits(entry, :submissions) { rows.push(row) }
  }

  rows
}

// Whether a letter has a sentence that isn't in its campaign's common wording.
pub fn Letter.has_own_words(self) -> Bool { @passages.any(passage => passage.is_personal()) }

// Returns the submission's body, without searching for its signature again.
// `Study.new` and `Study.regrouped` claim that it's the same.
pub fn Letter.body(self) -> Str {
  signature =
    @passages.last_where(passage => passage.role == :signature) else return @submission.text
  @submission.text.trim_suffix(signature.text)
}
