import time { Date, TimeOfDay }
import ../testing/scraps { Scrap, spelled }
import ./file_warnings
import ./submission { Stance }

test "columns are found by their headings, in any order" {
  responses =
    read("Ward;E-mail;Position;Comments;Received\nHill;a@x;Strongly agree;Yes, do;2026-03-09 14:05")
  expect responses.submissions == [
    Submission {
      email: "a@x",
      neighborhood: "Hill",
      date: Date.parse("2026-03-09"),
      time_of_day: TimeOfDay.parse("14:05"),
      stance: :support,
      text: "Yes, do",
    },
  ]
}

test "a column can go by any of its usual headings" {
  text = each("Comment", "Comments", "Text", "Letter", "Message", "Response")
  others = each(
    "Stance,Name,Email,Neighborhood,Date",
    "Position,Full name,E-mail,Neighbourhood,Received",
    "Opinion,Sender,Email address,Area,Submitted",
    "STANCE, name ,email,District,Timestamp",
    "Stance,Name,E-mail address,Ward,Date",
  )
  expect read("{text},{others}\nHello,no,Ann,a@x,Hill,2026-03-09 noon").submissions == [
    Submission {
      name: "Ann",
      email: "a@x",
      neighborhood: "Hill",
      date: Date.parse("2026-03-09"),
      stance: :oppose,
      text: "Hello",
    },
  ]
}

test "a row is kept even with no comment, no stance or a date that can't be read" {
  responses =
    read("comment,stance,date\n,oppose,3/4/26\nHello\n,,\nNo,against,2026-03-09T10:00:59+01:00\n")
  expect responses.submissions.map(it => it.stance) == [:oppose, :unstated, :oppose]
  expect responses.submissions.map(it => it.date is none) == [true, true, false]
  expect responses.submissions[2].time_of_day == TimeOfDay.parse("10:00:59")
  expect responses.unread_dates == 1
}

test "a file that would be misread is refused, with the row at fault" {
  expect read("") fails Problem.no_rows
  expect read("comment,stance\n") fails Problem.no_rows
  expect read("name,stance\nAnn,oppose") fails Problem.no_column(:text)
  expect read("name,comment\nAnn,No") fails Problem.no_column(:stance)
  expect read("stance,comment\nfor,Fine\nno,Well, I never") fails Problem.extra_cells(3)
  expect read("stance,comment\nfor,\"Fine") fails Problem.not_csv(2)
  expect read("stance,comment\n\ncontre,Non") fails Problem.unknown_stance(3, "contre")
  expect read("stance,comment\ndo not support,No") fails Problem.unknown_stance(2, "do not support")
}

test "every comment is read exactly as it was written" (comments: List<Text>) {
  var writer = csv.Writer.for_programs(',')
  writer.write_row(["stance", "comment"])
  for comment in comments + ["The last one"] { writer.write_row(["oppose", comment]) }
  expect read(writer.take_text()).submissions.map(it => copy it.text) == comments + ["The last one"]
}

test "each refusal says what to mend" {
  expect Problem.no_column(:text).explain() == "Its first row needs a column headed “comment”."
  expect Problem.not_csv(7).explain().starts_with("Line 7 isn't valid CSV.")
  expect Problem.extra_cells(3).explain().starts_with("Row 3 has more cells")
}

test "commas in a file that's separated by semicolons don't get it refused" {
  file = "Stance;Comment;Name;Email;Ward\nmixed;,;;;\nfor;;\",\n\";\",\n\";\",;\"\nmixed;,;;;\n"
  expect csv.guess_separator(file) == ','
  expect read(each("", ";;\n") + file).submissions.map(it => copy it.text) == [",", "", ","]
}

type Cell = List<Scrap> where it.size <= 6

data Typed { name: Cell, email: Cell, neighborhood: Cell, stance: Stance, comment: Cell }

// The claims take `place_of` and `separator_of` on trust, so this tries those.
test "every row comes back as it was typed, whatever the separator and the order of the columns" (
  first: Typed,
  others: List<Typed>,
  shift: u8,
) {
  sent = ([first] + others + [first]).map(typed => Submission {
    name: spelled(typed.name),
    email: spelled(typed.email),
    neighborhood: spelled(typed.neighborhood),
    stance: typed.stance,
    text: spelled(typed.comment),
  })

  headings: List<Text> = ["Name", "Email", "Neighborhood", "Stance", "Comment", "Message"]
  rows =
    sent.map(it => [it.name, it.email, it.neighborhood, it.stance.label, it.text, "Ignored"].list())
  var writer = csv.Writer.for_programs(each(',', ';', '\t'))
  for row in [headings] + rows { writer.write_row(row[shift % 6..] + row[..shift % 6]) }
  expect read(writer.take_text()).submissions == sent
}

test "a comma outside quotes doesn't cut a comment short, even if the row ends in blank cells" {
  file = "stance,comment,name,email\nfor,Fine,Ann,a@x\nno,Well, I never,,"
  expect read(file) fails Problem.extra_cells(3)
}

test "a file can have a separator at the end of every response" {
  responses = read("stance,comment,name\nfor,Fine,Ann,\nno,Never,,\n")
  expect responses.submissions.map(it => copy it.text) == ["Fine", "Never"]
}

test "a column of numbers headed “Comment #” isn't read as the comments" {
  rows = "1,Ann Lee,oppose,Keep the parking.\n2,Bo Chan,oppose,Keep the parking.\n"
  responses = read("Comment #,Name,Stance,{each("Comment", "Comments")}\n{rows}")
  expect responses.submissions.map(it => copy it.text) == ["Keep the parking.", "Keep the parking."]
  expect file_warnings.of(responses) == ["This column wasn't read: “Comment #”."]
  expect read("Comment #,Name,Stance,Your views\n{rows}") fails Problem.no_column(:text)
}

test "a plain heading is read before one with punctuation, which is read if it's alone" {
  responses = read("Name,Email?,Email,Stance,Comment:\nAnn Lee,yes,ann@x.org,oppose,No.")
  expect responses.submissions
    == [Submission { name: "Ann Lee", email: "ann@x.org", stance: :oppose, text: "No." }]
  expect file_warnings.of(responses) == ["This column wasn't read: “Email?”."]
}

table Mark | before: Str | after: Str {
  asked    | ""          | "?"
  starred  | "*"         | ""
  labeled  | ""          | " :"
  dashed   | ""          | " -"
  wrapped  | "("         | ")"
  numbered | ""          | " #"
  hashed   | "#"         | ""
}

// A column that isn't to be read, whose heading is another's with a mark on it.
data Decoy { column: Column, mark: Mark, place: u8 }

test "columns with marked headings change nothing that's read, wherever they stand" (
  decoys: List<Decoy>,
) {
  plain = each(
    "Comment,Stance,Name,Email,Neighborhood,Date",
    "Comments,Position,Full name,E-mail,Ward,Received",
  )
    .split_text(",")
    .map(it => Text(it))
  row = "No.,oppose,Ann,a@x,Hill,2026-03-09"
  var headings = copy plain, cells = row.split_text(",").map(it => Text(it))
  for Decoy { column, mark, place } in decoys {
    // A number's heading is passed over even if it has the column's preferred name.
    is_number = mark is :numbered | :hashed
    name = if is_number { column.headings.cut(',').0 } else { plain[Int(column)][..] }
    at = Int(place) % (headings.size + 1)
    headings.insert(at, "{mark.before}{name}{mark.after}")
    cells.insert(at, "1")
  }

  responses = read("{headings.join(",")}\n{cells.join(",")}")
  expect responses.submissions == read("{plain.join(",")}\n{row}").submissions
  expect responses.unread_columns.map(it => copy it.heading)
    == headings.filter(it => not plain.has(it))
}

test "a marked heading by itself is read, unless it has a “#”" (mark: Mark) {
  responses = read("Stance,Comment,{mark.before}Name{mark.after}\nno,No.,Ann")
  expect responses.submissions[0].name == if mark is :numbered | :hashed { "" } else { "Ann" }
}

test "punctuation decides only between headings that are otherwise the same" {
  (read_one, other) = each(
    ("E-mail", "Email?"),
    ("Email", "E-mail"),
    ("Email", "E mail"),
    ("E mail", "E-mail"),
    ("Email:", "Email address"),
  )
  expect place_of(:email, [other, read_one]) == 1 and place_of(:email, [read_one, other]) == 0
}
