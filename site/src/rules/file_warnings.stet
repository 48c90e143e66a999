// What the page says about a file that did open, for as long as it's showing.
import ./calendar
import ./response_file { Responses, UnreadColumn }
import ./submission { Submission }

pub fn of(responses: Responses) -> List<Text> {
  [
    about_columns(responses.unread_columns),
    about_dates(responses.unread_dates),
    about_times(responses.unread_times),
    about_shared_addresses(responses.submissions),
  ].filter_map(warning => copy warning)
}

fn about_columns(unread: [UnreadColumn]) -> Text? {
  if unread.is_empty() { return none }
  these = if unread.size == 1 { "This column wasn't" } else { "These columns weren't" }
  "{these} read: {unread.map(column => name_of(column)).join(", ")}."
}

fn name_of(column: UnreadColumn) -> Text {
  if column.heading.is_blank() { return "column {column.place + 1}" }
  "“{column.heading.first_chars(40)}”"
}

fn about_dates(unread: Int) -> Text? {
  if unread == 0 { return none }
  dates = unread.with_noun("date isn't", "dates aren't")
  "{dates} written like 2026-03-09. Look under “{calendar.no_date_label}”."
}

fn about_times(unread: Int) -> Text? {
  if unread == 0 { return none }
  times = unread.with_noun("time of day isn't", "times of day aren't")
  "{times} written like 14:05 or 2:05 PM, so only the date was read."
}

fn about_shared_addresses(submissions: [Submission]) -> Text? {
  shared = submission.shared_addresses(submissions)
  most = try shared.max_by(it => it.people.size)
  addresses = shared.size.with_noun("email address is", "email addresses are")
  which = if shared.size == 1 { ":" } else { ". The most shared is" }
  "{addresses} shared{which} {most.address}, by {most.people.size.with_noun("person", "people")}."
}
