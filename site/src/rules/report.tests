import ../sample/sample
import ./spreadsheet

test "a report opens again as the same submissions" {
  submissions = sample.submissions()
  study = Study(submissions)
  file = write(study, List.filled_by(submissions.size, row => row))
  expect spreadsheet.read(file).submissions == submissions
}

test "a time of day is kept, and a comment can't run as a formula" {
  sheet = spreadsheet.read("stance,comment,date\nfor,=1+1,2026-03-09 14:05")
  again = spreadsheet.read(write(Study(sheet.submissions), [0])).submissions[0]
  expect again.seconds() == sheet.submissions[0].seconds()
  expect again.text == "'=1+1"
}
