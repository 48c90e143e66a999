import ../sample/sample
import ../testing/fixtures
import ../testing/scraps { Scrap, spelled }
import ./response_file
import ./tagging

test "a report opens again as the same submissions" {
  submissions = sample.submissions()
  study = Study(submissions)
  file = write(study, Themes(), List.filled_by(submissions.size, row => row))
  expect response_file.read(file).submissions == submissions
}

test "a time of day is kept, and a comment can't run as a formula" {
  responses = response_file.read("stance,comment,date\nfor,=1+1,2026-03-09 14:05")
  file = write(Study(responses.submissions), Themes(), [0])
  expect csv.rows(file, ',')[1][6] == "'=1+1"
  expect response_file.read(file).submissions == responses.submissions
}

test "a sign that could start a formula is marked inside a cell too, but not when it's opened here" {
  text = "Two things:\n- trees\n- lights"
  file = write(Study([Submission { stance: :support, text }]), Themes(), [0])
  expect csv.rows(file, ',')[1][6] == "Two things:\n'- trees\n'- lights"
  expect response_file.read(file).submissions[0].text == text
}

test "an apostrophe in any other file is the sender's own" {
  expect response_file.read("stance,comment\nfor,'=1+1").submissions[0].text == "'=1+1"
}

test "each line says where its submission belongs, how it's counted and what it added" {
  study = Study(response_file.read(fixtures.ten_letters()).submissions)
  lines = csv.rows(write(study, Themes(), [9, 0, 1, 3, 4, 6]), ',')
  expect lines.map(line => "{line[0]}|{line[4]}|{line[7..].join("|")}") == [
    "Number|Date|Campaign|Counts as a person|Counts as a text|Added or changed|Themes",
    "10|||yes|yes||",
    "1|2026-03-01|1|no|yes||",
    "2|2026-03-01|1|yes|no||",
    "4|2026-03-02|1|yes|yes|{fixtures.change}|",
    "5|2026-03-04|1|no|no||",
    "7|2026-03-03|2|yes|no||",
  ]
}

test "a letter's additions are all in its line, one under another" {
  sent = List.filled(4, Submission { stance: :oppose, text: fixtures.parking_form })
    + [Submission { stance: :oppose, text: "I am 91. {fixtures.parking_form} I can't walk." }]
  expect csv.rows(write(Study(sent), Themes(), [4]), ',')[1][10] == "I am 91.\nI can't walk."
}

test "whatever was sent, a download opens again as just that" (
  drawn: Submission,
  cells: [List<Scrap>; 4],
) {
  typed = cells.map(cell => spelled(cell))

  // No file gives a time without a date, or an offset without a time.
  has_time = drawn.date is not none and drawn.time_of_day is not none
  dated = if has_time { drawn } else { Submission { ..drawn, time_of_day: none, utc_offset: 0 } }
  sent: List<Submission> = [
    dated,
    Submission { ..dated, name: typed[0], email: typed[1], neighborhood: typed[2], text: typed[3] },
  ]
  expect response_file.read(write(Study(sent), Themes(), [0, 1])).submissions == sent
}

test "themes are in the chart's order and not the letter's, and can't run as a formula" {
  var themes = Themes()
  themes.tag(themes.make("=Trees"), "Plant trees.")
  themes.tag(themes.make("Buses"), "Run buses.")
  study =
    tagging.apply(Study([Submission { stance: :support, text: "Run buses. Plant trees." }]), themes)
  expect csv.rows(write(study, themes, [0]), ',')[1][11] == "'=Trees; Buses"
}
