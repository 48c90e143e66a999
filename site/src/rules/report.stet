// Writes submissions to a CSV file, with what was found out about each. The page can open it again.
import csv
import ./reading
import ./study { Study }
import ./submission { Submission }

const headings: List<Text> = [
  "Number", "Name", "Email", "Neighborhood", "Date", "Stance", "Comment", "Campaign",
  "Counts as a person", "Counts as a text", "Added or changed",
]

pub fn write(study: Study, rows: [Int]) -> Text {
  // This kind of writer stops a spreadsheet from running a stranger's comment as a formula.
  var writer = csv.Writer.for_people(',')
  writer.write_row(headings)
  for row in rows { writer.write_row(cells(study, row)) }

  // Excel needs the byte-order mark to show accents.
  "\u{feff}{writer.take_text()}"
}

fn cells(study: Study, row: Int) -> List<Text> {
  letter = study.letters[row]
  entry = study.entries[row]
  sent = letter.submission
  is_single = entry.group == study.singles()
  own = reading.quotes(letter, :everything).map(quote => copy quote.text)
  [
    "{row + 1}",
    sent.name,
    sent.email,
    sent.neighborhood,
    arrival(sent),
    sent.stance.label,
    sent.text,
    if is_single { "" } else { "{entry.group + 1}" },
    if entry.speaks_for_person { "yes" } else { "no" },
    if entry.speaks_for_text { "yes" } else { "no" },
    if is_single { "" } else { own.join("\n") },
  ]
}

fn arrival(submission: Submission) -> Text {
  date = submission.date else return ""
  if submission.time_of_day is some(time) { "{date} {time}" } else { "{date}" }
}
