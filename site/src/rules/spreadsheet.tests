test "columns are found by their headings, in any order" {
  sheet =
    read("Ward;E-mail;Position;Comments;Received\nHill;a@x;Strongly agree;Yes, do;2026-03-09 14:05")
  expect sheet.submissions == [
    Submission {
      email: "a@x",
      neighborhood: "Hill",
      date: Date.parse("2026-03-09"),
      time_of_day: TimeOfDay.parse("14:05"),
      stance: :support,
      text: "Yes, do",
    },
  ]
}

test "a row is kept even with no comment, no stance or a date that can't be read" {
  sheet =
    read("comment,stance,date\n,oppose,3/4/26\nHello\n,,\nNo,against,2026-03-09T10:00:59+01:00\n")
  expect sheet.submissions.map(it => it.stance) == [:oppose, :unstated, :oppose]
  expect sheet.submissions.map(it => it.date is none) == [true, true, false]
  expect sheet.submissions[2].time_of_day == TimeOfDay.parse("10:00:59")
  expect sheet.unread_dates == 1
}

test "a file that would be misread is refused, with the row at fault" {
  expect read("") fails Problem.no_rows
  expect read("comment,stance\n") fails Problem.no_rows
  expect read("name,stance\nAnn,oppose") fails Problem.no_column(:text)
  expect read("name,comment\nAnn,No") fails Problem.no_column(:stance)
  expect read("stance,comment\nfor,Fine\nno,Well, I never") fails Problem.extra_cells(3)
  expect read("stance,comment\nfor,\"Fine") fails Problem.not_csv(2)
  expect read("stance,comment\n\ncontre,Non") fails Problem.unknown_stance(3, "contre")
  expect read("stance,comment\ndo not support,No") fails Problem.unknown_stance(2, "do not support")
}

test "every comment is read exactly as it was written" (comments: List<Text>) {
  var writer = csv.Writer.for_programs(',')
  writer.write_row(["stance", "comment"])
  for comment in comments + ["The last one"] { writer.write_row(["oppose", comment]) }
  expect read(writer.take_text()).submissions.map(it => copy it.text) == comments + ["The last one"]
}
