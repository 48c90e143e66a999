// What the page calls things, so that every view uses the same words.
import locale
import time { Date }
import ../rules/calendar { Calendar, no_date_label }
import ../rules/form_letter
import ../rules/study { Study }
import ../rules/submission { Stance, Submission }
import ../rules/tally { Split }
import ../rules/voices { Voice }

pub const by_hand_label = "by hand"

// A campaign's number follows this.
pub const campaign_prefix = "Campaign "

// Returns words such as "1 person" or "2,385 people".
pub fn counted(count: Int, voice: Voice) -> Text {
  "{count.with_commas()} {if count == 1 { voice.one } else { voice.many }}"
}

// Returns words such as "7 people: 5 support, 2 oppose".
pub fn describe(split: Split, voice: Voice) -> Text {
  stances = Stance.all.filter(stance => split.of(stance) > 0)
  parts = stances.map(stance => "{split.of(stance).with_commas()} {stance.label.lower_ascii()}")
  if parts.is_empty() {
    counted(0, voice)
  } else {
    "{counted(split.total(), voice)}: {parts.join(", ")}"
  }
}

// Says what a chart's bars measure.
pub fn unit(voice: Voice, per: Str = "") -> Text {
  "{voice.many}{per}{if voice == :submissions { "" } else { ", with submissions in gray" }}"
}

pub fn group_name(campaign: Size?) -> Text {
  if campaign is some(at) { "{campaign_prefix}{at + 1}" } else { "Single voices" }
}

// Names a letter's group, and says if it was moved there.
pub fn home_name(study: Study, row: Int) -> Text {
  name = group_name(study.entries[row].campaign)
  if study.letters[row].is_moved { "{name}, {by_hand_label}" } else { name }
}

pub fn group_headline(study: Study, campaign: Size?) -> Text {
  at = campaign else return "Letters that belong to no campaign"
  headline = form_letter.headline(study.campaigns[at].form)
    else return "Alike, but with no sentence in common"
  "“{headline}”"
}

pub fn day(date: Date?) -> Text {
  if date is some(known) { locale.date(known) } else { no_date_label }
}

// Names a run of the date chart's periods, which has to have at least one.
pub fn periods_name(calendar: Calendar, periods: [Int]) -> Text {
  if periods.has(calendar.undated()) { return no_date_label }
  if periods.has(calendar.other_dates()) { return "Other dates" }
  (start, end) = (calendar.start_of(periods[0]), calendar.end_of(periods[periods.size - 1]))
  if start == end { day(start) } else { "{day(start)} to {day(end)}" }
}

pub fn sender(submission: Submission) -> Text {
  if not submission.name.is_blank() { return submission.name }
  if submission.email.has('@') { submission.email } else { "Anonymous" }
}
