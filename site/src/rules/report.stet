// Writes submissions to a CSV file, with what was found out about each. The page can open it again.
import csv
import ./csv_file
import ./reading
import ./study { Study }
import ./submission { Submission }
import ./themes { Themes }

// A file that has this heading is taken to be one of these.
pub const own_heading = "Counts as a text"

const headings: List<Text> = [
  "Number", "Name", "Email", "Neighborhood", "Date", "Stance", "Comment", "Campaign",
  "Counts as a person", own_heading, "Added or changed", "Themes",
]

// `themes` are those that were applied to the study.
pub fn write(study: Study, themes: Themes, rows: [Int]) -> Text {
  // The file has a line for each row of the table, which reads back as that row's cells once any
  // marks against formulas are taken out.
  claim result.strip_prefix(csv_file.byte_order_mark) is some(file)
    and csv.is_written_table(file, table_of(study, themes, rows), ',', true)

  csv_file.write(table_of(study, themes, rows))
}

fn table_of(study: Study, themes: Themes, rows: [Int]) -> List<List<Text>> {
  // Under the headings, each submission that's asked for is there once, as it was sent.
  claim result.size == rows.size + 1 and result[0] == headings
  claim every line in result { line.size == headings.size }
  claim every at, row in rows {
    study.letters.get(row) is some(letter) and lists(result[at + 1], row, letter.submission)
  }

  [headings].list() + rows.map(row => cells(study, themes, row))
}

spec fn lists(line: [Text], row: Int, sent: Submission) -> Bool {
  has_cell(line, "Number", signed_decimal(row + 1))
    and has_cell(line, "Name", sent.name)
    and has_cell(line, "Email", sent.email)
    and has_cell(line, "Neighborhood", sent.neighborhood)
    and has_cell(line, "Stance", sent.stance.label)
    and has_cell(line, "Comment", sent.text)
}

spec fn has_cell(line: [Text], heading: Str, value: [u8]) -> Bool {
  any at in 0..min(line.size, headings.size) { headings[at] == heading and line[at].bytes == value }
}

fn cells(study: Study, themes: Themes, row: Int) -> List<Text> {
  claim result.size == headings.size
  claim study.letters.get(row) is some(letter) and lists(result, row, letter.submission)

  letter = study.letters[row]
  entry = study.entries[row]
  sent = letter.submission
  own = reading.quotes(letter, :everything).map(quote => copy quote.text)
  raised =
    themes.list.filter_map(it => if entry.themes.own.has(it.id) { it.name[..] } else { none })
  [
    "{row + 1}",
    sent.name,
    sent.email,
    sent.neighborhood,
    arrival(sent),
    sent.stance.label,
    sent.text,
    if entry.campaign is some(at) { "{at + 1}" } else { "" },
    if entry.speaks_for_person { "yes" } else { "no" },
    if entry.speaks_for_text { "yes" } else { "no" },
    if entry.campaign is none { "" } else { own.join("\n") },
    raised.join("; "),
  ]
}

fn arrival(submission: Submission) -> Text {
  date = submission.date else return ""
  time = submission.time_of_day else return "{date}"
  if submission.utc_offset == 0 { return "{date} {time}" }
  (sign, minutes) = (if submission.utc_offset < 0 { "-" } else { "+" }, submission.utc_offset.abs())
  "{date} {time}{sign}{(minutes / 60).zero_pad(2)}:{(minutes % 60).zero_pad(2)}"
}
