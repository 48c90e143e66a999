// Everything that's worked out once from the submissions, before any filter is applied.
import unicode
import ./calendar { Calendar }
import ./concordance { Concordance }
import ./form_letter { Sentence }
import ./grouping { Grouping }
import ./matching
import ./passages { Passage }
import ./submission { Stance, Submission }
import ./tally { Dimension, Entry, Filters, Raised, Split }
import ./voices { Voice }
import ./words

part proofs/study

// A submission, and what was found out about it. The speakers are rows.
pub data Letter {
  submission: Submission,
  passages: List<Passage>,
  person_speaker: Int,
  text_speaker: Int,
  is_moved: Bool = false,  // It stood alone until it was put in its campaign by hand.
}

pub data Campaign { stance: Stance, form: List<Sentence> }

// `letters` and `entries` have a row for each submission. The entries have no themes until
// `tagging.apply` gives them some.
pub type Study {
  pub readonly letters: List<Letter>,
  pub readonly entries: List<Entry>,
  pub readonly campaigns: List<Campaign>,
  pub readonly neighborhoods: List<Text>,
  pub readonly calendar: Calendar,
  pub readonly concordance: Concordance,
}
  claim @entries.size == @letters.size and @concordance.is_of(@letters)
  // These hold however many letters are moved by hand.
  claim are_stances_apart(@letters, @entries, @campaigns)
  claim has_one_home_for_each_text(@letters, @entries)
  claim are_marked(@letters, @entries, @campaigns)
  claim have_common_wording(@letters, @entries, @campaigns)

// A letter is a single voice, or is in one campaign whose stance it shares.
spec fn are_stances_apart(letters: [Letter], entries: [Entry], campaigns: [Campaign]) -> Bool {
  entries.size == letters.size and every row, letter in letters {
    match entries[row].campaign {
      some(at) => campaigns.get(at)?.stance == letter.submission.stance
      none => not letter.is_moved
    }
  }
}

spec fn has_one_home_for_each_text(letters: [Letter], entries: [Entry]) -> Bool {
  opaque

  entries.size == letters.size and every a, first in letters {
    every b, second in letters {
      is_same_text = first.text_speaker == second.text_speaker
      is_same_text == (first.submission.wording() == second.submission.wording())
        and if is_same_text {
          entries[a].campaign == entries[b].campaign
            and first.is_moved == second.is_moved
            and first.submission.stance == second.submission.stance
        }
    }
  }
}

// Each letter is marked against its own campaign's wording, and a single voice against none.
spec fn are_marked(letters: [Letter], entries: [Entry], campaigns: [Campaign]) -> Bool {
  opaque

  entries.size == letters.size and every row, letter in letters {
    form = if entries[row].campaign is some(at) { campaigns.get(at)?.form[..] else [] } else { [] }
    passages.mark(letter.submission, form) returns _
      and letter.passages == passages.mark(letter.submission, form)
  }
}

// A campaign's wording depends only on who is in it now, and not on how they came there.
spec fn have_common_wording(letters: [Letter], entries: [Entry], campaigns: [Campaign]) -> Bool {
  opaque

  sent = letters.map(letter => letter.submission)
  entries.size == letters.size and every at, campaign in campaigns {
    campaign.form == form_letter.recover(sent, members(entries, at))
      and form_letter.is_common_wording(campaign.form, sent, members(entries, at))
  }
}

pub fn Study.new(submissions: [Submission]) -> Study {
  // Every submission is there, unchanged, and the charts count it under the stance that it stated.
  claim result.letters.size == submissions.size and result.entries.size == submissions.size
  claim every row in 0..submissions.size {
    result.letters[row].submission == submissions[row]
      and result.entries[row].stance == submissions[row].stance
  }

  // The date chart has it in its day's column, or under "Other dates" or "No date".
  claim every row, entry in result.entries {
    result.calendar.is_place_for(submissions[row].date, entry.period)
      and 0 <= entry.period < result.bins(:period)
  }

  // A campaign has at least three people.
  claim every at in 0..result.campaigns.size {
    matching.has_three_senders(submissions, members(result.entries, at))
  }

  // What the page quotes from is the letter exactly as it was written.
  claim every letter in result.letters {
    letter.passages.flat_map(passage => passage.text.bytes) == letter.submission.text.bytes
  }

  // Repeats are folded together by the same body that was cut into passages.
  claim every letter in result.letters { letter.body() == letter.submission.body() }

  claim every letter in result.letters { not letter.is_moved }
  claim counts_each_sender_once(result, submissions)
  claim counts_each_wording_once(result, submissions)

  // Senders with different names are never counted as one person, whatever else they share.
  claim every first in result.letters {
    every second in result.letters {
      if first.submission.is_named_apart_from(second.submission) {
        first.person_speaker != second.person_speaker
      }
    }
  }

  // A person is charted at their latest submission, and a text at its first.
  claim every letter in result.letters {
    if letter.submission.seconds() is some(sent) {
      submissions[letter.person_speaker].seconds() is some(latest)
        and submissions[letter.text_speaker].seconds() is some(first)
        and first <= sent <= latest
    }
  }

  grouping = matching.group(submissions)
  campaigns = List.filled_by(grouping.stances.size, at => campaign_at(grouping, at))
  people = voices.speakers_for_people(submissions)
  texts = voices.speakers_for_texts(submissions)
  (neighborhoods, neighborhood_of) = number_neighborhoods(submissions)
  calendar = Calendar.covering(submissions.filter_map(submission => submission.date))
  letters = List.filled_by(submissions.size, row => Letter {
    submission: submissions[row],
    passages: passages.mark(submissions[row], form_of(campaigns, grouping.campaign_of[row])),
    person_speaker: people[row],
    text_speaker: texts[row],
  })

  entries = List.filled_by(submissions.size, row => Entry {
    stance: submissions[row].stance,
    neighborhood: neighborhood_of[row],
    period: calendar.period_of(submissions[row].date),
    campaign: grouping.campaign_of[row],
    speaks_for_person: people[row] == row,
    speaks_for_text: texts[row] == row,
  })

  concordance = Concordance(letters)
  Study { letters, entries, campaigns, neighborhoods, calendar, concordance }
}

spec fn members(entries: [Entry], campaign: Int) -> [Int] {
  range_list(0, entries.size).filter(row => entries[row].campaign == campaign)
}

// Every sender is counted as a person, and none is counted twice.
spec fn counts_each_sender_once(study: Study, sent: [Submission]) -> Bool {
  every row in 0..sent.size {
    speaker = study.letters[row].person_speaker
    0 <= speaker < sent.size
      and study.entries[speaker].speaks_for_person
      and sent[speaker].person(speaker) == sent[row].person(row)
      and every other in 0..sent.size {
        if study.entries[other].speaks_for_person
            and sent[other].person(other) == sent[row].person(row) {
          other == speaker
        }
      }
  }
}

// Every wording is counted as a text, and none is counted twice.
spec fn counts_each_wording_once(study: Study, sent: [Submission]) -> Bool {
  every row in 0..sent.size {
    speaker = study.letters[row].text_speaker
    0 <= speaker < sent.size
      and study.entries[speaker].speaks_for_text
      and sent[speaker].wording() == sent[row].wording()
      and every other in 0..sent.size {
        if study.entries[other].speaks_for_text and sent[other].wording() == sent[row].wording() {
          other == speaker
        }
      }
  }
}

fn campaign_at(grouping: Grouping, at: Int) -> Campaign {
  claim result.stance == grouping.stances[at]
  claim form_letter.is_common_wording(result.form, grouping.submissions, grouping.rows_in(at))
  claim result.form == form_letter.recover(grouping.submissions, grouping.rows_in(at))

  form = form_letter.recover(grouping.submissions, grouping.members(at))
  Campaign { stance: grouping.stances[at], form }
}

fn form_of(campaigns: [Campaign], campaign: Size?) -> [Sentence] {
  if campaign is some(at) { campaigns[at].form } else { [] }
}

// Returns the neighborhoods' names, with the busiest first, and each submission's place among them.
fn number_neighborhoods(submissions: [Submission]) -> (List<Text>, List<Int>) {
  claim result.1.size == submissions.size

  names = submissions.map(submission => {
    name = unicode.trim(submission.neighborhood)
    if name.is_empty() { "Not given" } else { name }
  })

  spellings = names.group_by(name => words.name_key(name))
  keys = spellings.keys().sorted_by(key => -spellings[key].size)
  var places = Map<Text, Int>()
  for at, key in keys { places[key] = at }
  (keys.map(key => Text(spellings[key][0])), names.map(name => places[words.name_key(name)]))
}

// `raised` has each row's themes.
pub fn Study.with_themes(self, raised: [Raised]) -> Study {
  require raised.size == @entries.size
  claim every row, entry in result.entries { entry.themes == raised[row] }
  claim result.differs_only_in_themes(self)

  entries = List.filled_by(@entries.size, row => Entry { ..@entries[row], themes: raised[row] })
  prove every at in 0..@campaigns.size { members(entries, at) == members(@entries, at) } by {
    same_members(entries, @entries, at)
  }

  Study { ..self, entries }
}

// Whether every letter, quotation and campaign is the same, and everyone's place in the other
// charts.
pub spec fn Study.differs_only_in_themes(self, other: Study) -> Bool {
  identical(@letters, other.letters)
    and identical(@campaigns, other.campaigns)
    and identical(@neighborhoods, other.neighborhoods)
    and identical(@calendar, other.calendar)
    and identical(@concordance, other.concordance)
    and every row, entry in @entries {
      entry == Entry { ..other.entries[row], themes: entry.themes }
    }
}

// Returns the study with the chosen row's text taken from the single voices into a campaign, or
// back.
pub fn Study.regrouped(self, chosen: Int, campaign: Size, is_moved: Bool) -> Study {
  require 0 <= chosen < @letters.size and 0 <= campaign < @campaigns.size
  require @campaigns[campaign].stance == @letters[chosen].submission.stance
  require @letters[chosen].is_moved != is_moved
  require @entries[chosen].campaign == if is_moved { none } else { some(campaign) }
  claim result.differs_only_by_moves(self)
  claim result.has_sent(self, chosen, if is_moved { some(campaign) } else { none })
  claim every letter in result.letters { letter.body() == letter.submission.body() }

  text_speaker = @letters[chosen].text_speaker
  home = if is_moved { some(campaign) } else { none }
  entries = List.filled_by(@entries.size, row => {
    is_moving = @letters[row].text_speaker == text_speaker
    if is_moving { Entry { ..@entries[row], campaign: home } } else { @entries[row] }
  })

  form = wording_of(@letters, entries, campaign)
  var campaigns = @campaigns
  campaigns[campaign].form = form

  // Marking is slow, and one letter seldom changes the wording of a large campaign.
  is_reworded = form != @campaigns[campaign].form
  letters = List.filled_by(@letters.size, row => {
    letter = @letters[row]
    if letter.text_speaker == text_speaker {
      Letter { ..letter.marked(if is_moved { form[..] } else { [] }), is_moved }
    } else if is_reworded and entries[row].campaign == campaign {
      letter.marked(form)
    } else {
      letter
    }
  })

  prove every letter in @letters { passages.is_cut_from(letter.passages, letter.submission) }
  prove every row, letter in letters {
    passages.have_same_sentences(letter.passages, @letters[row].passages)
  }

  prove every letter in @letters {
    if letter.text_speaker == text_speaker {
      letter.submission.stance == @letters[chosen].submission.stance
    }
  }

  proof places_still_hold(@concordance, @letters, letters)
  prove letters.map(letter => letter.submission) == @letters.map(letter => letter.submission)
  prove every other in 0..campaigns.size {
    if other != campaign { members(entries, other) == members(@entries, other) }
  } by {
    if other != campaign { same_members(entries, @entries, other) }
  }

  Study { ..self, letters, entries, campaigns }
}

fn wording_of(letters: [Letter], entries: [Entry], campaign: Int) -> List<Sentence> {
  require letters.size == entries.size
  spec sent = letters.map(letter => letter.submission)
  claim result == form_letter.recover(sent, members(entries, campaign))
  claim form_letter.is_common_wording(result, sent, members(entries, campaign))

  var rows = List<Int>()
  for row, entry in entries {
    if entry.campaign == campaign { rows.push(row) }
  }

  submissions = letters.map(letter => copy letter.submission)
  prove rows == members(entries, campaign)
  form_letter.recover(submissions, rows)
}

fn Letter.marked(self, form: [Sentence]) -> Letter {
  claim result == Letter { ..self, passages: passages.mark(@submission, form) }
  claim if passages.is_cut_from(@passages, @submission) {
    passages.have_same_sentences(result.passages, @passages)
  }

  Letter { ..self, passages: passages.mark(@submission, form) }
}

// Whether the letters with the chosen row's wording are now in `campaign`, and no other has moved.
pub spec fn Study.has_sent(self, before: Study, chosen: Int, campaign: Size?) -> Bool {
  require 0 <= chosen < before.letters.size

  @entries.size == before.entries.size and every row, letter in before.letters {
    is_same_text = letter.submission.wording() == before.letters[chosen].submission.wording()
    @entries[row].campaign == if is_same_text { campaign } else { before.entries[row].campaign }
  }
}

// Whether everyone's words are the same, and their place in every chart but that of the campaigns.
// Those keep their numbers, and all the letters that the page gave them.
pub spec fn Study.differs_only_by_moves(self, other: Study) -> Bool {
  @letters.size == other.letters.size
    and @campaigns.size == other.campaigns.size
    and identical(@neighborhoods, other.neighborhoods)
    and identical(@calendar, other.calendar)
    and identical(@concordance, other.concordance)
    and (every at, campaign in @campaigns { campaign.stance == other.campaigns[at].stance })
    and every row, letter in @letters {
      was = other.letters[row]
      letter == Letter { ..was, passages: letter.passages, is_moved: letter.is_moved }
        and passages.have_same_sentences(letter.passages, was.passages)
        and @entries[row] == Entry { ..other.entries[row], campaign: @entries[row].campaign }
        and @found_campaign(row) == other.found_campaign(row)
    }
}

// No move can leave a campaign with fewer than three people.
pub proof fn campaigns_keep_their_senders(
  begun: Study,
  now: Study,
  sent: [Submission],
  campaign: Int,
) {
  require now.differs_only_by_moves(begun), 0 <= campaign < begun.campaigns.size
  require every letter in begun.letters { not letter.is_moved }
  require matching.has_three_senders(sent, members(begun.entries, campaign))
  claim matching.has_three_senders(sent, members(now.entries, campaign))

  prove every row in members(begun.entries, campaign) { members(now.entries, campaign).has(row) }
}

// Returns the campaign that the page gave a letter, before any move.
spec fn Study.found_campaign(self, row: Int) -> Size? {
  require 0 <= row < @letters.size

  if @letters[row].is_moved { none } else { @entries[row].campaign }
}

pub fn Study.bins(self, dimension: Dimension) -> Int {
  match dimension {
    :stance => Stance.all.size
    :neighborhood => @neighborhoods.size
    :period => @calendar.other_dates() + 1
    :group => @campaigns.size + 1
  }
}

pub fn Study.bars(self, voice: Voice, filters: Filters, dimension: Dimension) -> List<Split> {
  // Each bar is what the page would count if just that bar were chosen.
  claim result.size == @bins(dimension)
  claim every bin, bar in result {
    every stance: Stance {
      bar.of(stance) == tally.split(@entries, voice, filters.choosing(dimension, [bin])).of(stance)
    }
  }

  tally.bars(@entries, voice, filters, dimension, @bins(dimension))
}

// Returns how many submissions are in each bin of the chart of groups.
pub fn Study.sizes(self) -> List<Int> {
  @bars(:submissions, Filters {}, :group).map(bar => bar.total())
}

// Campaigns keep their numbers when letters are moved, so this isn't always the first.
pub fn Study.largest_campaign(self) -> Size? {
  sizes = @sizes()
  List.filled_by(@campaigns.size, at => Size(at)).min_by(at => (-sizes[tally.bin_of(at)], at))
}

// Returns the rows that pass the filters by their own themes, whether or not they're counted as a
// voice.
pub fn Study.rows(self, filters: Filters) -> List<Int> {
  claim every row in result {
    0 <= row < @entries.size and filters.admits(@entries[row], :submissions)
  }

  claim every row in 0..@entries.size {
    if filters.admits(@entries[row], :submissions) { result.has(row) }
  }

  claim every at in 1..result.size { result[at - 1] < result[at] }

  var rows = List<Int>()
  for row, entry in @entries {
    if filters.admits(entry, :submissions) { rows.push(row) }
  }

  rows
}

// Whether a letter has a sentence that isn't in its campaign's common wording.
pub fn Letter.has_own_words(self) -> Bool { @passages.any(passage => passage.is_personal()) }

// Returns the submission's body, without searching for its signature again.
// `Study.new` and `Study.regrouped` claim that it's the same.
pub fn Letter.body(self) -> Str {
  signature =
    @passages.last_where(passage => passage.role == :signature) else return @submission.text
  @submission.text.trim_suffix(signature.text)
}
