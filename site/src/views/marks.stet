// The small pieces that several charts are drawn with.
import locale
import time { Date }
import ../rules/calendar { Calendar }
import ../rules/form_letter
import ../rules/study { Study }
import ../rules/submission { Stance, Submission }
import ../rules/tally { Split }
import ../rules/voices { Voice }

// Returns words such as "1 person" or "2,385 people".
pub fn counted(count: Int, voice: Voice) -> Text {
  "{count.with_commas()} {if count == 1 { voice.one } else { voice.many }}"
}

// Returns words such as "7 people: 5 support, 2 oppose".
pub fn describe(split: Split, voice: Voice) -> Text {
  stances = Stance.all.filter(stance => split.of(stance) > 0)
  parts = stances.map(stance => "{split.of(stance).with_commas()} {stance.label.lower_ascii()}")
  if parts.is_empty() {
    counted(0, voice)
  } else {
    "{counted(split.total(), voice)}: {parts.join(", ")}"
  }
}

// Says what a chart's bars measure.
pub fn unit(voice: Voice, per: Str = "") -> Text {
  "{voice.many}{per}{if voice == :submissions { "" } else { ", with submissions in gray" }}"
}

// Returns a length as a percentage of its chart's, to two decimal places.
pub fn length(count: Int, longest: Int) -> F64 { F64(count * 10_000 / max(longest, 1)) / 100.0 }

// Returns the length that fills a chart. A person has the themes of letters that are charted
// elsewhere, so where themes count, a bar can have more voices than submissions.
pub fn longest(bars: [Split], sent: [Split]) -> Int {
  (bars.list() + sent).map(bar => bar.total()).max() else 0
}

// A bar with a part for each stance, which would fill its box at `longest`. The pale bar behind it
// is the number of submissions, so that it shows how many have been folded into other voices.
pub view Bar(split: Split, submissions: Int, longest: Int) {
  <span class="bar" aria-hidden="true" style.--ghost="{length(submissions, longest)}%">
    for stance in Stance.all {
      <span data-stance={stance.name} style.--length="{length(split.of(stance), longest)}%"></span>
    }
  </span>
}

pub view StanceTag(stance: Stance) {
  <span class="stance-tag" data-stance={stance.name}>{stance.label}</span>
}

pub fn group_name(campaign: Size?) -> Text {
  if campaign is some(at) { "Campaign {at + 1}" } else { "Single voices" }
}

// Names a letter's group, and says if it was moved there.
pub fn home_name(study: Study, row: Int) -> Text {
  name = group_name(study.entries[row].campaign)
  if study.letters[row].is_moved { "{name}, by hand" } else { name }
}

pub fn group_headline(study: Study, campaign: Size?) -> Text {
  at = campaign else return "Letters that belong to no campaign"
  headline = form_letter.headline(study.campaigns[at].form)
    else return "Alike, but with no sentence in common"
  "“{headline}”"
}

pub fn day(date: Date?) -> Text {
  if date is some(known) { locale.date(known) } else { "No date" }
}

// Names a run of the date chart's periods, which has to have at least one.
pub fn periods_name(calendar: Calendar, periods: [Int]) -> Text {
  if periods.has(calendar.undated()) { return day(none) }
  if periods.has(calendar.other_dates()) { return "Other dates" }
  (start, end) = (calendar.start_of(periods[0]), calendar.end_of(periods[periods.size - 1]))
  if start == end { day(start) } else { "{day(start)} to {day(end)}" }
}

pub fn sender(submission: Submission) -> Text {
  if not submission.name.is_blank() { return submission.name }
  if submission.email.has('@') { submission.email } else { "Anonymous" }
}
