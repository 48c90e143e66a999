import ../testing/scraps { Scrap, spelled }
import ./study { Study }
import ./themes { Themes }
import ./voices

test "columns are found by their headings, in any order" {
  responses =
    read("Ward;E-mail;Position;Comments;Received\nHill;a@x;Strongly agree;Yes, do;2026-03-09 14:05")
  expect responses.submissions == [
    Submission {
      email: "a@x",
      neighborhood: "Hill",
      date: Date.parse("2026-03-09"),
      time_of_day: TimeOfDay.parse("14:05"),
      stance: :support,
      text: "Yes, do",
    },
  ]
}

test "a column can go by any of its usual headings" {
  text = each("Comment", "Comments", "Text", "Letter", "Message", "Response")
  others = each(
    "Stance,Name,Email,Neighborhood,Date",
    "Position,Full name,E-mail,Neighbourhood,Received",
    "Opinion,Sender,Email address,Area,Submitted",
    "STANCE, name ,email,District,Timestamp",
    "Stance,Name,E-mail address,Ward,Date",
  )
  expect read("{text},{others}\nHello,no,Ann,a@x,Hill,2026-03-09 noon").submissions == [
    Submission {
      name: "Ann",
      email: "a@x",
      neighborhood: "Hill",
      date: Date.parse("2026-03-09"),
      stance: :oppose,
      text: "Hello",
    },
  ]
}

test "a row is kept even with no comment, no stance or a date that can't be read" {
  responses =
    read("comment,stance,date\n,oppose,3/4/26\nHello\n,,\nNo,against,2026-03-09T10:00:59+01:00\n")
  expect responses.submissions.map(it => it.stance) == [:oppose, :unstated, :oppose]
  expect responses.submissions.map(it => it.date is none) == [true, true, false]
  expect responses.submissions[2].time_of_day == TimeOfDay.parse("10:00:59")
  expect responses.unread_dates == 1
}

test "a file that would be misread is refused, with the row at fault" {
  expect read("") fails Problem.no_rows
  expect read("comment,stance\n") fails Problem.no_rows
  expect read("name,stance\nAnn,oppose") fails Problem.no_column(:text)
  expect read("name,comment\nAnn,No") fails Problem.no_column(:stance)
  expect read("stance,comment\nfor,Fine\nno,Well, I never") fails Problem.extra_cells(3)
  expect read("stance,comment\nfor,\"Fine") fails Problem.not_csv(2)
  expect read("stance,comment\n\ncontre,Non") fails Problem.unknown_stance(3, "contre")
  expect read("stance,comment\ndo not support,No") fails Problem.unknown_stance(2, "do not support")
}

test "every comment is read exactly as it was written" (comments: List<Text>) {
  var writer = csv.Writer.for_programs(',')
  writer.write_row(["stance", "comment"])
  for comment in comments + ["The last one"] { writer.write_row(["oppose", comment]) }
  expect read(writer.take_text()).submissions.map(it => copy it.text) == comments + ["The last one"]
}

test "every word for a stance is read as that stance, and never as its opposite" {
  (stance, spellings) = each(
    (Stance.support, "Support|supports|FOR|Yes!|agree|Strongly agree|in favor|In favour"),
    (Stance.oppose, "Oppose|opposes|opposed|AGAINST|No.|disagree|Strongly disagree|object"),
    (Stance.mixed, "Mixed|neutral|unsure|Not sure|undecided"),
    (Stance.unstated, "| |Not stated|unstated|N/A"),
  )
  for written in spellings.split('|') {
    expect read("comment,stance\nHello,{written}").submissions[0].stance == stance
  }
}

test "a stance that only has a known word in it is refused" {
  written = each("not for", "no objection", "for and against", "don't agree", "yes 👎", "?")
  expect read("comment,stance\nHello,{written}") fails Problem.unknown_stance(2, _)
}

test "each refusal says what to mend" {
  expect Problem.no_column(:text).explain() == "Its first row needs a column headed “comment”."
  expect Problem.not_csv(7).explain().starts_with("Line 7 isn't valid CSV.")
  expect Problem.extra_cells(3).explain().starts_with("Row 3 has more cells")
}

test "commas in a file that's separated by semicolons don't get it refused" {
  file = "Stance;Comment;Name;Email;Ward\nmixed;,;;;\nfor;;\",\n\";\",\n\";\",;\"\nmixed;,;;;\n"
  expect csv.guess_separator(file) == ','
  expect read(each("", ";;\n") + file).submissions.map(it => copy it.text) == [",", "", ","]
}

type Cell = List<Scrap> where it.size <= 6

data Typed { name: Cell, email: Cell, neighborhood: Cell, stance: Stance, comment: Cell }

// The claims take `place_of` and `separator_of` on trust, so this tries those.
test "every row comes back as it was typed, whatever the separator and the order of the columns" (
  first: Typed,
  others: List<Typed>,
  shift: u8,
) {
  sent = ([first] + others + [first]).map(typed => Submission {
    name: spelled(typed.name),
    email: spelled(typed.email),
    neighborhood: spelled(typed.neighborhood),
    stance: typed.stance,
    text: spelled(typed.comment),
  })

  headings: List<Text> = ["Name", "Email", "Neighborhood", "Stance", "Comment", "Message"]
  rows =
    sent.map(it => [it.name, it.email, it.neighborhood, it.stance.label, it.text, "Ignored"].list())
  var writer = csv.Writer.for_programs(each(',', ';', '\t'))
  for row in [headings] + rows { writer.write_row(row[shift % 6..] + row[..shift % 6]) }
  expect read(writer.take_text()).submissions == sent
}

test "a comma outside quotes doesn't cut a comment short, even if the row ends in blank cells" {
  file = "stance,comment,name,email\nfor,Fine,Ann,a@x\nno,Well, I never,,"
  expect read(file) fails Problem.extra_cells(3)
}

test "a file can have a separator at the end of every response" {
  responses = read("stance,comment,name\nfor,Fine,Ann,\nno,Never,,\n")
  expect responses.submissions.map(it => copy it.text) == ["Fine", "Never"]
}

test "only a column that has something in it, and isn't read, is warned of" {
  expect read("comment,stance,Phone,\nNo,no, ,").warnings().is_empty()
  expect read("comment,stance,comment\nNo,no,\nNo,no,I am 91").warnings()
    == ["This column wasn't read: “comment”."]
}

test "someone who changed their mind is counted by their later letter, however times are written" {
  (earlier, later) = each(
    ("2026-03-09 8:05", "2026-03-09 9:05"),
    ("2026-03-09 09:05 AM", "2026-03-09 02:05 PM"),
    ("2026-03-09 12:30 AM", "2026-03-09 01:30 AM"),
    ("2026-03-10T01:00:00Z", "2026-03-09T23:00:00-05:00"),
    ("2026-03-09 12:00", "2026-03-09 9:05 -05:00"),
  )
  responses = read("name,comment,stance,date\nAnn,Yes,for,{later}\nAnn,No,against,{earlier}")
  expect voices.speakers_for_people(responses.submissions) == [0, 0]
}

test "a stop after PM, or an offset after UTC or GMT, doesn't make a later letter the earlier" {
  (earlier, later, downloaded) = each(
    ("9:00 am.", "2:05 pm.", "09:00:00 14:05:00"),
    ("14:05 UTC+02:00", "13:00 UTC+00:00", "14:05:00+02:00 13:00:00"),
    ("2:05 PM GMT+2", "1:00 PM GMT", "14:05:00+02:00 13:00:00"),
    ("2:05 PM EST", "14:06 Europe/London", "14:05:00 14:06:00"),
  )
  responses = read(
    "name,stance,comment,date\nAnn Lee,oppose,No,2026-03-09 {earlier}\nAnn Lee,support,Yes,2026-03-09 {later}"
  )
  expect voices.speakers_for_people(responses.submissions) == [1, 1]
    and responses.warnings().is_empty()
  rows = csv.rows(report.write(Study(responses.submissions), Themes(), [0, 1]), ',')
  expect rows[1..].map(row => row[4].trim_prefix("2026-03-09 ")).join(" ") == downloaded
}

type Notation = iso | utc | zoned | spreadsheet | twelve_hour | dotted | named_zone

test "an arrival is read as the moment that it was, in any usual notation" (
  date: Date,
  drawn: TimeOfDay,
  offset: time.Offset,
  notation: Notation,
) {
  at = TimeOfDay { ..drawn, ms: 0 }
  rest = "{at.minute.zero_pad(2)}:{at.second.zero_pad(2)}"
  hour_of_twelve = (at.hour + 11) % 12 + 1
  ahead = "{if offset < 0 { "-" } else { "+" }}{(offset.abs() / 60).zero_pad(2)}:{(offset.abs() % 60).zero_pad(2)}"
  written = match notation {
    :iso => "T{at}"
    :utc => "T{at.hour.zero_pad(2)}:{rest}.000Z"
    :zoned => "T{at}{ahead}"
    :spreadsheet => " {at.hour}:{rest}"
    :twelve_hour => " {hour_of_twelve.zero_pad(2)}:{rest} {if at.hour < 12 { "AM" } else { "PM" }}"
    :dotted => " {hour_of_twelve}:{rest} {if at.hour < 12 { "a.m." } else { "p.m." }}"
    :named_zone => " {at} EST"
  }

  sent = read("comment,stance,date\nNo,no,{date}{written}").submissions[0]
  expect sent.date == date and sent.time_of_day == at
  expect sent.seconds()
    == date.at(at).ms() / 1000 - if notation == :zoned { offset * 60 } else { 0 }
}

table HalfDay | am: Str | pm: Str {
  capitals    | " AM"   | " PM"
  joined      | "am"    | "pm"
  stopped     | " am."  | " pm."
  dotted      | " A.M." | " P.M."
  half_dotted | " a.m"  | " p.m"
}

table OffsetStyle | prefix: Str {
  bare            | " "
  utc             | " UTC"
  gmt             | " GMT"
  spaced          | " UTC "
}

type Digits = with_colon | four | fewest
data WrittenOffset { minutes: time.Offset, is_whole: Bool, style: OffsetStyle, digits: Digits }

// Returns the offset's minutes, and how it's written.
fn WrittenOffset.spelled(self) -> (Int, Text) {
  (hours, rest) = (@minutes.abs() / 60, if @is_whole { 0 } else { @minutes.abs() % 60 })
  digits = match @digits {
    :four => "{hours.zero_pad(2)}{rest.zero_pad(2)}"
    :fewest if @style != :bare => if rest == 0 { "{hours}" } else { "{hours}:{rest.zero_pad(2)}" }
    else => "{hours.zero_pad(2)}:{rest.zero_pad(2)}"
  }

  (sign, factor) = if @minutes < 0 { ("-", -1) } else { ("+", 1) }
  (factor * (hours * 60 + rest), "{@style.prefix}{sign}{digits}")
}

const zone_names: List<Text> = [
  "", "ET", "UTC", "GMT", "CEST", "ACWST", "Europe/London", "America/Argentina/Buenos_Aires",
  "America/Port-au-Prince", "US/Eastern",
]

const other_words: List<Text> = [
  "P", "est", "Est", "ABCDEF", "(EST)", "afternoon", "下午", "AM/PM", "and/or", "Europe/", "+2",
  "−02:00", "EST+2", "UTC+", "UTC+24", "UTC+123", "UTC+02:60", "UTC+é", "Etc/GMT+2", "+02:00 PM",
  "EST PM", "AM PM", "PM AM", "+01:00 UTC+02:00",
]

test "a time is read as written, apart from a zone's name, or left out with a warning" (
  drawn: TimeOfDay,
  half_day: HalfDay?,
  offset: WrittenOffset?,
  has_t: Bool,
) {
  at = TimeOfDay { ..drawn, second: 0, ms: 0 }
  clock = if half_day is some(half) {
    " {(at.hour + 11) % 12 + 1}:{at.minute.zero_pad(2)}{if at.hour < 12 { half.am } else { half.pm }}"
  } else {
    "{if has_t { "T" } else { " " }}{at.hour.zero_pad(2)}:{at.minute.zero_pad(2)}"
  }

  (minutes, ahead) = offset.map(it => it.spelled()) else (0, "")
  for word in zone_names + other_words {
    responses = read("comment,stance,date\nNo,no,2026-03-09{clock}{ahead} {word}")
    sent = responses.submissions[0]
    expect sent.date == Date.parse("2026-03-09")
    expect (word, sent.time_of_day, Int(sent.utc_offset), responses.unread_times)
      == if zone_names.has(word) { (word, some(at), minutes, 0) } else { (word, none, 0, 1) }
  }
}

test "a time of day that can't be read isn't guessed, and the date is kept" {
  written = each(
    " noon",
    " 25:00",
    " 14.05",
    "T14:05+99:00",
    "T14:05+24:00",
    " 9:05-2400",
    "1",
    " 2:05 P",
    " 2:05 下午",
    " 2:05 afternoon",
    " NOON",
    " UTC+02:00",
    " 2:05 UTC PM",
    " 14:05 UTC 30",
  )
  responses = read("comment,stance,date\nNo,no,2026-03-09{written}\nNo,no,2026-03-09")
  expect responses.submissions[0] == responses.submissions[1]
  expect responses.warnings()
    == ["1 time of day isn't written like 14:05 or 2:05 PM, so only the date was read."]
}

test "the end of a day is the start of the next, and the last day doesn't overflow" {
  responses = read("comment,stance,date\nNo,no,2026-03-09T24:00\nNo,no,9999-12-31T24:00")
  expect responses.submissions.map(it => it.date)
    == [Date.parse("2026-03-10"), Date.parse("9999-12-31")]
}

fn warnings_about(senders: [Text]) -> List<Text> {
  read("stance,comment,name,email\n" + senders.map(it => "no,No,{it}\n").join("")).warnings()
}

test "the address with most people is named, or on a tie the one that's first in the file" {
  // The second address has more letters, and is the first to have two people.
  tied: List<Text> = ["Ann,Lees <B@x>", "Cy,a@x", "Di,a@x", "DI,a@x", "Ed,c@x", "Bo,b@x"]
  expect warnings_about(tied)
    == ["2 email addresses are shared. The most shared is B@x, by 2 people."]
  expect warnings_about(tied + [",<a@x>"])
    == ["2 email addresses are shared. The most shared is a@x, by 3 people."]
}

test "an address isn't shared if it's a stand-in, or if it has only one person" {
  senders: List<Text> = ["Ann,noreply@x", "Bo,noreply@x", "Cy,", "Di,", ",a@x", "Anonymous,a@x"]
  expect warnings_about(senders).is_empty()
}

test "a column of numbers headed “Comment #” isn't read as the comments" {
  rows = "1,Ann Lee,oppose,Keep the parking.\n2,Bo Chan,oppose,Keep the parking.\n"
  responses = read("Comment #,Name,Stance,{each("Comment", "Comments")}\n{rows}")
  expect responses.submissions.map(it => copy it.text) == ["Keep the parking.", "Keep the parking."]
  expect responses.warnings() == ["This column wasn't read: “Comment #”."]
  expect read("Comment #,Name,Stance,Your views\n{rows}") fails Problem.no_column(:text)
}

test "a plain heading is read before one with punctuation, which is read if it's alone" {
  responses = read("Name,Email?,Email,Stance,Comment:\nAnn Lee,yes,ann@x.org,oppose,No.")
  expect responses.submissions
    == [Submission { name: "Ann Lee", email: "ann@x.org", stance: :oppose, text: "No." }]
  expect responses.warnings() == ["This column wasn't read: “Email?”."]
}

table Mark | before: Str | after: Str {
  asked    | ""          | "?"
  starred  | "*"         | ""
  labeled  | ""          | " :"
  dashed   | ""          | " -"
  wrapped  | "("         | ")"
  numbered | ""          | " #"
  hashed   | "#"         | ""
}

// A column that isn't to be read, whose heading is another's with a mark on it.
data Decoy { column: Column, mark: Mark, place: u8 }

test "columns with marked headings change nothing that's read, wherever they stand" (
  decoys: List<Decoy>,
) {
  plain = each(
    "Comment,Stance,Name,Email,Neighborhood,Date",
    "Comments,Position,Full name,E-mail,Ward,Received",
  )
    .split_text(",")
    .map(it => Text(it))
  row = "No.,oppose,Ann,a@x,Hill,2026-03-09"
  var headings = copy plain, cells = row.split_text(",").map(it => Text(it))
  for Decoy { column, mark, place } in decoys {
    // A number's heading is passed over even if it has the column's preferred name.
    is_number = mark is :numbered | :hashed
    name = if is_number { column.headings.cut(',').0 } else { plain[Int(column)][..] }
    at = Int(place) % (headings.size + 1)
    headings.insert(at, "{mark.before}{name}{mark.after}")
    cells.insert(at, "1")
  }

  responses = read("{headings.join(",")}\n{cells.join(",")}")
  expect responses.submissions == read("{plain.join(",")}\n{row}").submissions
  expect responses.unread_columns.map(it => copy it.heading)
    == headings.filter(it => not plain.has(it))
}

test "a marked heading by itself is read, unless it has a “#”" (mark: Mark) {
  responses = read("Stance,Comment,{mark.before}Name{mark.after}\nno,No.,Ann")
  expect responses.submissions[0].name == if mark is :numbered | :hashed { "" } else { "Ann" }
}

test "punctuation decides only between headings that are otherwise the same" {
  (read_one, other) = each(
    ("E-mail", "Email?"),
    ("Email", "E-mail"),
    ("Email", "E mail"),
    ("Email:", "Email address"),
  )
  expect place_of(:email, [other, read_one]) == 1 and place_of(:email, [read_one, other]) == 0
}
