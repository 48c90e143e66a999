// Reads when a submission arrived, from its Date cell. What can't be read is left out, not guessed.
import time { Date, TimeOfDay }
import zone

// This is the length of "2026-03-09".
const date_size = 10

const timestamp_patterns: List<Text> = [
  "%F %H:%M", "%F %H:%M:%S%.f", "%F %H:%M %p", "%F %H:%M:%S%.f %p",
]

// A zone that's named for a place starts with one of these, as "Europe/London" does.
const zone_areas: List<Text> = [
  "africa", "america", "antarctica", "arctic", "asia", "atlantic", "australia", "brazil", "canada",
  "chile", "etc", "europe", "indian", "mexico", "pacific", "us",
]

// `unread` is the part that was written but couldn't be read. Without a date, there's no time
// either.
pub data Arrival {
  date: Date? = none,
  time_of_day: TimeOfDay? = none,
  utc_offset: time.Offset = 0,
  unread: Part? = none,
}

pub type Part = date | time_of_day

pub fn read(cell: Str) -> Arrival {
  written = cell.trim()
  if written.is_empty() { return Arrival {} }
  date = Date.parse(written.first_bytes(date_size)) else return Arrival { unread: :date }
  if written.size <= date_size { return Arrival { date } }
  parsed = parse_timestamp(written) else return Arrival { date, unread: :time_of_day }
  local = parsed.local_time()
  Arrival { date: local.date, time_of_day: local.time, utc_offset: (parsed.offset else 0) / 60 }
}

// Reads "2026-03-09T14:05:59+01:00" or "2026-03-09 2:05 PM GMT+1". A zone's name, such as "EST",
// can mean several offsets, so it's passed over. Nothing else is.
fn parse_timestamp(written: Str) -> zone.ParsedTime? {
  if zone.parse_iso8601(written) is some(parsed) { return parsed }
  (rest, last) = written.cut_last(' ')
  timed = if last is some(word) and is_zone_name(word) { rest.trim() } else { written }
  if not timed.has(':') { return none }
  plain = with_plain_offset(with_plain_half_day(timed.upper_ascii()))
  for pattern in timestamp_patterns {
    if zone.parse(pattern, plain) is some(parsed) { return parsed }
    if zone.parse("{pattern} %z", plain) is some(parsed) { return parsed }
  }

  zone.parse_iso8601(plain)
}

fn is_zone_name(word: Str) -> Bool {
  if word is "AM" | "PM" { return false }
  if 2 <= word.size <= 5 and word.bytes.all(c => c is 'A'..='Z') { return true }
  (area, some(place)) = word.cut('/') else return false

  // A place has no digits, since "Etc/GMT+2" is an offset.
  zone_areas.has(area.lower_ascii())
    and not place.is_empty()
    and place.lower_ascii().bytes.all(c => c is 'a'..='z' | '_' | '-' | '/')
}

// Turns "2:05 P.M.", "2:05 P.M" or "2:05 PM." into "2:05 PM", which is all that the patterns know.
// Only a stop beside an M goes, since another may be the point in "14:05:59.5".
fn with_plain_half_day(timestamp: Str) -> Text { timestamp.replace(".M", "M").replace("M.", "M") }

// Turns "14:05 UTC+2" into "14:05 +02".
fn with_plain_offset(timestamp: Str) -> Text {
  named = timestamp.replace("GMT", "UTC")
  (clock, some(after)) = named.cut_text("UTC") else return timestamp
  offset = after.trim()
  if not (offset.starts_with("+") or offset.starts_with("-")) { return timestamp }
  zero = if offset.cut(':').0.size == 2 { "0" } else { "" }
  "{clock.trim()} {offset[..1]}{zero}{offset[1..]}"
}
