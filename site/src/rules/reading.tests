import time
import ../testing/fixtures { answered, plea }
import ./answers { Usual }
import ./counting
import ./submission { Submission }
import ./tally { Filters }

const trees_form =
  "Keep the old trees. They give shade to the whole street. Birds nest in them each year."

fn study_of(texts: [Text]) -> Study {
  Study(texts.map(text => Submission { stance: :oppose, text }))
}

test "a sentence's rewrites are told from another's" {
  study = study_of([
    trees_form,
    trees_form,
    trees_form,
    trees_form.replace("old", "oak"),
    trees_form.replace("Birds", "Bats"),
  ])
  rows = [0, 1, 2, 3, 4]
  expect remarks(study, rows, :rewrites_of(0)).map(remark => remark.row) == [3]
  expect remarks(study, rows, :rewrites_of(2)).map(remark => remark.row) == [4]
  expect remarks(study, rows, :additions).is_empty()
  expect fate(study, rows, 2) == Fate { kept: 4, changed: 1, left_out: 0 }
}

test "campaigns of opposite stances aren't twins unless their wording is alike" {
  other = Submission { stance: :support, text: "Fell the old trees, and build the lanes." }
  study =
    Study(List.filled(3, Submission { stance: :oppose, text: trees_form }) + List.filled(3, other))
  expect study.campaigns.size == 2 and twins(study, 0).is_empty()
}

test "a letter that was sent again with another signature is still quoted once" {
  endings: List<Text> = ["", "\nAnn", "\n\nAnn Lee\n4 Elm Road", " Now.\nAnn"]
  study = Study(endings.map(it => Submission { name: "Ann Lee", stance: :oppose, text: "No.{it}" }))
  expect remarks(study, [0, 1, 2, 3], :everything)
    == [Remark { row: 3, times_sent: 1 }, Remark { row: 2, times_sent: 3 }]
}

test "only the answer that was changed is quoted, though the form has it elsewhere too" {
  usual = answered(["Yes.", "No.", "Yes."])
  study = study_of(
    List.filled(4, usual)
      + [answered(["Yes.", "No.", "No. They block my sign."]), "{plea} {usual.trim_suffix(plea)}"]
  )
  expect quotes(study.letters[4], :everything) == [
    Passage { text: "No.", role: :changed(1) },
    Passage { text: "They block my sign.", role: :added },
  ]
  expect study.letters[4].passages.filter(it => it.text == "No.").map(it => it.is_personal())
    == [false, true]
  rows = [0, 1, 2, 3, 4, 5]
  expect study.campaigns[0].form[1].text == "Yes."
  expect makeup(study, rows) == Makeup { plain: 5, personal: 1, single: 0 }
  expect fate(study, rows, 1) == Fate { kept: 5, changed: 1, left_out: 0 }
}

table Question | text: Str {
  parking      | "Do you want more parking?"
  again        | "Would you vote for that?"
  statement    | "The speed limit should be lower."
}

table Reply | text: Str     | retyped: Str {
  yes       | "Yes."        | "YES!"
  no        | "No."         | "no!!"
  longest   | "Not at all." | "- Not at all."
}

// `swap` picks another of the form's items, whose answer one sender gives here.
data Item { has_heading: Bool, question: Question, reply: Reply, swap: u8 }
type Items = List<Item> where 1 <= it.size <= 6

fn section(at: Int, item: Item, reply: Str) -> Text {
  heading = if item.has_heading { "This is part {at} of the plan. " } else { "" }
  "{heading}{item.question.text}\n{reply} "
}

test "just the answers that a sender swapped are quoted, as written, whatever the form repeats" (
  items: Items,
) {
  var usual = "", swapped = "", expected = List<(Text, Text)>()
  for at, item in items {
    given = items[(at + Int(item.swap)) % items.size].reply
    usual.add(section(at, item, item.reply.text))
    swapped.add(section(at, item, given.retyped))
    if given != item.reply { expected.push((given.retyped, item.reply.text)) }
  }

  study = study_of(List.filled(3, "{usual}{trees_form} {plea}") + ["{swapped}{trees_form} {plea}"])
  expect counting.sizes(study) == [0, 4] and not study.letters[0].has_own_words()
  expect quotes(study.letters[3], :everything).map(quote => {
    :changed(at) = quote.role else panic("“{quote.text}” isn't a change")
    (copy quote.text, copy study.campaigns[0].form[at].text)
  }) == expected

  // Each letter has one fate for each sentence, however often it has that sentence.
  for at, sentence in study.campaigns[0].form {
    changed = if expected.any(it => it.1 == sentence.text) { 1 } else { 0 }
    expect fate(study, [0, 1, 2, 3], at) == Fate { kept: 4 - changed, changed, left_out: 0 }
  }
}

test "a sender who only moves or drops a form's parts has nothing quoted" (items: Items, from: u8) {
  parts = List.filled_by(items.size, at => {
    section(at, Item { ..items[at], has_heading: true }, items[at].reply.text)
  })

  (first, last) =
    (parts[..Int(from) % parts.size].join(""), parts[Int(from) % parts.size..].join(""))
  rest = "{trees_form} {plea} {fixtures.parking_form} {fixtures.buses_form}"
  study = study_of(List.filled(3, "{first}{last}{rest}") + ["{rest} {last}{first}", "{last}{rest}"])
  expect makeup(study, [0, 1, 2, 3, 4]) == Makeup { plain: 5, personal: 0, single: 0 }
}

type Sender = ann | bo | cy

// What a sender did with the form letter, and the sentence that has to be quoted for it.
table Draft | from: Str                        | to: Str          | quote: Str {
  plain     | "year."                          | "year."          | ""
  shouted   | "trees."                         | "TREES!"         | ""
  shortened | " Birds nest in them each year." | ""               | ""
  added     | "year."                          | "year. I am 91." | "I am 91."
  stressed  | "year."                          | "year. I AM 91!" | "I AM 91!"
  changed   | "old"                            | "oak"            | "Keep the oak trees."
}

table Day | written: Str {
  undated | ""
  first   | "2026-03-01"
  second  | "2026-03-02"
  last    | "9999-12-31"
}

data Sent { sender: Sender, is_for: Bool, draft: Draft, day: Day }
type Post = List<Sent> where it.size <= 12

// Thirty others send the form unchanged, after these letters, so it stays the common wording.
fn study_with(post: [Sent]) -> Study {
  letters = post.map(sent => Submission {
    email: "{sent.sender.name}@example.org",
    date: time.Date.parse(sent.day.written),
    stance: if sent.is_for { :support } else { :oppose },
    text: trees_form.replace(sent.draft.from, sent.draft.to),
  })

  stances: List<Stance> = [:support, :oppose]
  Study(
    letters + List.filled_by(30, at => Submission { stance: stances[at % 2], text: trees_form })
  )
}

test "the list has each sender's own words once, newest first" (post: Post) {
  var expected = List<Remark>(), listed = List<Sent>()
  for day in reverse Day.all {
    for row, sent in reverse post {
      if sent.day != day or sent.draft.quote == "" { continue }
      undated = Sent { ..sent, day: :undated }
      if listed.has(undated) { continue }
      listed.push(undated)
      times_sent = post.count(other => Sent { ..other, day: :undated } == undated)
      expected.push(Remark { row, times_sent })
    }
  }

  study = study_with(post)
  expect remarks(study, counting.rows(study, Filters {}), :everything) == expected
  for row, sent in post {
    expect quotes(study.letters[row], :everything).map(it => copy it.text).join("|")
      == sent.draft.quote
  }
}

test "the figures beside the common wording count every letter once" (post: Post) {
  study = study_with(post)
  rows = List.filled_by(post.size, row => row)
  changed = post.count(sent => sent.draft == :changed)
  shortened = post.count(sent => sent.draft == :shortened)
  personal = post.count(sent => sent.draft.quote != "")
  expect fate(study, rows, 0) == Fate { kept: post.size - changed, changed, left_out: 0 }
  expect fate(study, rows, 2)
    == Fate { kept: post.size - shortened, changed: 0, left_out: shortened }
  expect makeup(study, rows) == Makeup { plain: post.size - personal, personal, single: 0 }
}

test "a focus follows its sentence into a new wording, or widens if that has gone" {
  before =
    ["a", "b", "c"].map(key => Sentence { text: key, key, is_answer: false, usual: Usual {} })
  expect [Focus.rewrites_of(2), :rewrites_of(0), :changes].map(
    it => it.following(before, before[1..])
  ) == [:rewrites_of(1), :everything, :changes]
}
