// These go through a whole file, since what matters is the submission and the warning that result.
import csv
import ./file_warnings
import ./report
import ./response_file
import ./study { Study }
import ./themes { Themes }
import ./voices

test "someone who changed their mind is counted by their later letter, however times are written" {
  (earlier, later) = each(
    ("2026-03-09 8:05", "2026-03-09 9:05"),
    ("2026-03-09 09:05 AM", "2026-03-09 02:05 PM"),
    ("2026-03-09 12:30 AM", "2026-03-09 01:30 AM"),
    ("2026-03-10T01:00:00Z", "2026-03-09T23:00:00-05:00"),
    ("2026-03-09 12:00", "2026-03-09 9:05 -05:00"),
  )
  responses =
    response_file.read("name,comment,stance,date\nAnn,Yes,for,{later}\nAnn,No,against,{earlier}")
  expect voices.speakers_for_people(responses.submissions) == [0, 0]
}

test "a stop after PM, or an offset after UTC or GMT, doesn't make a later letter the earlier" {
  (earlier, later, downloaded) = each(
    ("9:00 am.", "2:05 pm.", "09:00:00 14:05:00"),
    ("14:05 UTC+02:00", "13:00 UTC+00:00", "14:05:00+02:00 13:00:00"),
    ("2:05 PM GMT+2", "1:00 PM GMT", "14:05:00+02:00 13:00:00"),
    ("2:05 PM EST", "14:06 Europe/London", "14:05:00 14:06:00"),
  )
  responses = response_file.read(
    "name,stance,comment,date\nAnn Lee,oppose,No,2026-03-09 {earlier}\nAnn Lee,support,Yes,2026-03-09 {later}"
  )
  expect voices.speakers_for_people(responses.submissions) == [1, 1]
    and file_warnings.of(responses).is_empty()
  rows = csv.rows(report.write(Study(responses.submissions), Themes(), [0, 1]), ',')
  expect rows[1..].map(row => row[4].trim_prefix("2026-03-09 ")).join(" ") == downloaded
}

type Notation = iso | utc | zoned | spreadsheet | twelve_hour | dotted | named_zone

test "an arrival is read as the moment that it was, in any usual notation" (
  date: Date,
  drawn: TimeOfDay,
  offset: time.Offset,
  notation: Notation,
) {
  at = TimeOfDay { ..drawn, ms: 0 }
  rest = "{at.minute.zero_pad(2)}:{at.second.zero_pad(2)}"
  hour_of_twelve = (at.hour + 11) % 12 + 1
  ahead = "{if offset < 0 { "-" } else { "+" }}{(offset.abs() / 60).zero_pad(2)}:{(offset.abs() % 60).zero_pad(2)}"
  written = match notation {
    :iso => "T{at}"
    :utc => "T{at.hour.zero_pad(2)}:{rest}.000Z"
    :zoned => "T{at}{ahead}"
    :spreadsheet => " {at.hour}:{rest}"
    :twelve_hour => " {hour_of_twelve.zero_pad(2)}:{rest} {if at.hour < 12 { "AM" } else { "PM" }}"
    :dotted => " {hour_of_twelve}:{rest} {if at.hour < 12 { "a.m." } else { "p.m." }}"
    :named_zone => " {at} EST"
  }

  sent = response_file.read("comment,stance,date\nNo,no,{date}{written}").submissions[0]
  expect sent.date == date and sent.time_of_day == at
  expect sent.seconds()
    == date.at(at).ms() / 1000 - if notation == :zoned { offset * 60 } else { 0 }
}

table HalfDay | am: Str | pm: Str {
  capitals    | " AM"   | " PM"
  joined      | "am"    | "pm"
  stopped     | " am."  | " pm."
  dotted      | " A.M." | " P.M."
  half_dotted | " a.m"  | " p.m"
}

table OffsetStyle | prefix: Str {
  bare            | " "
  utc             | " UTC"
  gmt             | " GMT"
  spaced          | " UTC "
}

type Digits = with_colon | four | fewest
data WrittenOffset { minutes: time.Offset, is_whole: Bool, style: OffsetStyle, digits: Digits }

// Returns the offset's minutes, and how it's written.
fn WrittenOffset.spelled(self) -> (Int, Text) {
  (hours, rest) = (@minutes.abs() / 60, if @is_whole { 0 } else { @minutes.abs() % 60 })
  digits = match @digits {
    :four => "{hours.zero_pad(2)}{rest.zero_pad(2)}"
    :fewest if @style != :bare => if rest == 0 { "{hours}" } else { "{hours}:{rest.zero_pad(2)}" }
    else => "{hours.zero_pad(2)}:{rest.zero_pad(2)}"
  }

  (sign, factor) = if @minutes < 0 { ("-", -1) } else { ("+", 1) }
  (factor * (hours * 60 + rest), "{@style.prefix}{sign}{digits}")
}

const zone_names: List<Text> = [
  "", "ET", "UTC", "GMT", "CEST", "ACWST", "Europe/London", "America/Argentina/Buenos_Aires",
  "America/Port-au-Prince", "US/Eastern",
]

const other_words: List<Text> = [
  "P", "est", "Est", "ABCDEF", "(EST)", "afternoon", "下午", "AM/PM", "and/or", "Europe/", "+2",
  "−02:00", "EST+2", "UTC+", "UTC+24", "UTC+123", "UTC+02:60", "UTC+é", "Etc/GMT+2", "+02:00 PM",
  "EST PM", "AM PM", "PM AM", "+01:00 UTC+02:00",
]

test "a time is read as written, apart from a zone's name, or left out with a warning" (
  drawn: TimeOfDay,
  half_day: HalfDay?,
  offset: WrittenOffset?,
  has_t: Bool,
) {
  at = TimeOfDay { ..drawn, second: 0, ms: 0 }
  clock = if half_day is some(half) {
    " {(at.hour + 11) % 12 + 1}:{at.minute.zero_pad(2)}{if at.hour < 12 { half.am } else { half.pm }}"
  } else {
    "{if has_t { "T" } else { " " }}{at.hour.zero_pad(2)}:{at.minute.zero_pad(2)}"
  }

  (minutes, ahead) = offset.map(it => it.spelled()) else (0, "")
  for word in zone_names + other_words {
    responses = response_file.read("comment,stance,date\nNo,no,2026-03-09{clock}{ahead} {word}")
    sent = responses.submissions[0]
    expect sent.date == Date.parse("2026-03-09")
    expect (word, sent.time_of_day, Int(sent.utc_offset), responses.unread_times)
      == if zone_names.has(word) { (word, some(at), minutes, 0) } else { (word, none, 0, 1) }
  }
}

test "a time of day that can't be read isn't guessed, and the date is kept" {
  written = each(
    " noon",
    " 25:00",
    " 14.05",
    "T14:05+99:00",
    "T14:05+24:00",
    " 9:05-2400",
    "1",
    " 2:05 P",
    " 2:05 下午",
    " 2:05 afternoon",
    " NOON",
    " UTC+02:00",
    " 2:05 UTC PM",
    " 14:05 UTC 30",
  )
  responses = response_file.read("comment,stance,date\nNo,no,2026-03-09{written}\nNo,no,2026-03-09")
  expect responses.submissions[0] == responses.submissions[1]
  expect file_warnings.of(responses)
    == ["1 time of day isn't written like 14:05 or 2:05 PM, so only the date was read."]
}

test "the end of a day is the start of the next, and the last day doesn't overflow" {
  responses =
    response_file.read("comment,stance,date\nNo,no,2026-03-09T24:00\nNo,no,9999-12-31T24:00")
  expect responses.submissions.map(it => it.date)
    == [Date.parse("2026-03-10"), Date.parse("9999-12-31")]
}
