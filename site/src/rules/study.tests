import time
import ../testing/fixtures
import ./counting
import ./tally { Filters }
import ./voices { Voice }

const shade_form = "Keep the trees on Alder Street. They give shade to everyone who walks there."

fn sent(email: Str, neighborhood: Str, date: Str, text: Str) -> Submission {
  Submission { email, neighborhood, date: time.Date.parse(date), stance: :oppose, text }
}

fn totals(study: Study, voice: Voice, dimension: Dimension) -> List<Int> {
  counting.bars(study, voice, Filters {}, dimension).map(bar => bar.total())
}

test "a small consultation is grouped, placed and counted" {
  study = Study([
    sent("a@x", "Hill", "2026-03-01", shade_form),
    sent("b@x", "Docks", "2026-03-03", shade_form),
    sent("c@x", " docks", "2026-03-03", "{shade_form} I planted one."),
    sent("a@x", "", "", "Please fix the drains."),
  ])
  expect study.neighborhoods == ["Docks", "Hill", "Not given"]
  expect totals(study, :submissions, :neighborhood) == [2, 1, 1]
  expect totals(study, :submissions, :period) == [1, 0, 2, 1, 0]
  expect totals(study, :submissions, :group) == [1, 3]
  expect totals(study, :people, :group) == [0, 3]
  expect totals(study, :texts, :group) == [1, 2]
  expect study.letters.map(letter => letter.has_own_words()) == [false, false, true, true]
  expect counting.rows(study, Filters { neighborhoods: [0, 2] }) == [1, 2, 3]
}

test "campaigns of 600 and 400 keep their wording when one sender pastes both" {
  set_time_limit(120s)
  var letters = List.filled_by(1000, at => {
    body = if at < 600 { fixtures.buses_form } else { fixtures.parking_form }
    sent("{at}@x", "", "", "{fixtures.opening} {body}\nSender{at} Lee, {at + 1} Elm Street")
  })

  letters.push(sent("hal@x", "", "", fixtures.pasted_letters[7].1))
  study = Study(letters)
  expect counting.sizes(study) == [0, 601, 400]
  for at in 600..1000 {
    expect study.letters[at].passages.filter(it => it.is_personal()).map(it => copy it.text)
      == ["Sender{at} Lee, {at + 1} Elm Street"]
  }
}

test "a far-off date still decides a person's latest letter and a text's first" {
  far_off: List<Submission> = [
    sent("a@x", "Hill", "2062-03-01", "No."),
    sent("b@x", "Hill", "2006-03-01", shade_form),
  ]
  study = Study(far_off + List.filled(18, sent("a@x", "Hill", "2026-03-01", shade_form)))

  // These are March 1, "No date" and "Other dates".
  expect totals(study, :submissions, :period) == [18, 0, 2]
  expect totals(study, :people, :period) == [0, 0, 2]
  expect totals(study, :texts, :period) == [0, 0, 2]
}

test "every chart adds up to the same total, whatever arrives" (submissions: List<Submission>) {
  study = Study(submissions + submissions + submissions)
  expect totals(study, :submissions, :group).sum() == submissions.size * 3
  for voice in Voice.all {
    for dimension in Dimension.all {
      expect totals(study, voice, dimension).sum()
        == tally.split(study.entries, voice, Filters {}).total()
    }
  }
}

table Place | typed: Str                      | shown: Str {
  north     | "The streets off Alder, north"  | "the streets off alder, north"
  shouted   | " THE STREETS OFF ALDER, NORTH" | "the streets off alder, north"
  south     | "The streets off Alder, south"  | "the streets off alder, south"
  blank     | " "                             | "not given"
}

test "each submission is charted in its own neighborhood, and on its own day" (
  drawn: List<(Place, time.Date?)>,
  busy_day: time.Date?,
) {
  // Drawn dates are scattered, so it takes a busy day to make them a tenth.
  post =
    drawn + List.filled(if busy_day is none { 0 } else { drawn.size * 9 }, (Place.north, busy_day))
  study = Study(post.map(((place, date)) => {
    Submission { neighborhood: place.typed, date, stance: :oppose, text: "No." }
  }))

  expect study.neighborhoods.size == Set.of(post.map(it => Text(it.0.shown))).size
  charted = calendar.charted(post.filter_map(it => it.1))
  for row, (place, date) in post {
    entry = study.entries[row]
    expect study.neighborhoods[entry.neighborhood].lower_ascii() == place.shown
    if date is some(day) and not charted.has(day) {
      expect entry.period == study.calendar.other_dates()
    } else if date is some(day) {
      expect entry.period < study.calendar.undated()
      expect study.calendar.start_of(entry.period) <= day <= study.calendar.end_of(entry.period)
    } else {
      expect entry.period == study.calendar.undated()
    }
  }
}

table Sender | name: Str       | email: Str      | home: Str {
  ann        | "Ann Lee"       | "ann@x.org"     | "Old Town"
  zoe        | "Zoë de Strauß" | "zoë@x.org"     | "St. Mary's Hill"
  bo         | "Bo Chan"       | ""              | "Old Town"
  moved      | "Bo Chan"       | ""              | "New Town"
  cy         | "Cy Diaz"       | "noreply@x.org" | "Not given"
  nameless   | "Name withheld" | "desk@x.org"    | ""
  nobody     | "Not given"     | "no-reply@x"    | "Old Town"
}

table Spacing | between: Str {
  single      | " "
  doubled     | "  "
  unbreakable | "\u{a0}"
  wrapped     | "\t\r\n"
}

table Brackets | before: Str              | after: Str {
  bare         | ""                       | ""
  plain        | "<"                      | ">"
  padded       | " < "                    | " > "
  doubled      | "<<"                     | ">>"
  named        | "Save Our Street <"      | ">"
  no_reply     | "No Reply <"             | "> (home)"
  misleading   | "\"ann@x.org\" <work> <" | ">"
}

data Typing { is_upper: Bool, spacing: Spacing }
data Retyping { name: Typing, home: Typing, email: Typing, brackets: Brackets }

fn Typing.of(self, cell: Str) -> Text {
  (if @is_upper { unicode.upper(cell) } else { Text(cell) }).replace(" ", @spacing.between)
}

fn Sender.letter(self) -> Submission {
  Submission { ..sent(@email, @home, "", "{shade_form}\n{@name}\n{@home}"), name: @name }
}

fn Retyping.of(self, letter: Submission) -> Submission {
  address = @email.of(letter.email)
  Submission {
    ..letter,
    name: @name.of(letter.name),
    email: if address == "" { "" } else { "{@brackets.before}{address}{@brackets.after}" },
    neighborhood: @home.of(letter.neighborhood),
  }
}

test "capitals, spacing and angle brackets in a sender's cells never change a count" (
  post: List<(Sender, Retyping)>,
) {
  // Each letter comes twice, and is retyped once.
  letters = post.map(it => it.0.letter())
  retyped = Study(letters + post.map(it => it.1.of(it.0.letter())))
  expect retyped.entries == Study(letters + letters).entries
}
