import ./submission { Submission }

const form =
  "Keep the old trees. They give shade to the whole street. Birds nest in them each year."

fn study_of(texts: [Text]) -> Study {
  Study(texts.map(text => Submission { stance: :oppose, text }))
}

test "a sentence's rewrites are told from another's" {
  study = study_of([form, form, form, form.replace("old", "oak"), form.replace("Birds", "Bats")])
  rows = [0, 1, 2, 3, 4]
  expect remarks(study, rows, :rewrites_of(0)).map(remark => remark.row) == [3]
  expect remarks(study, rows, :rewrites_of(2)).map(remark => remark.row) == [4]
  expect remarks(study, rows, :additions).is_empty()
  expect fate(study, rows, 2) == Fate { kept: 4, changed: 1, left_out: 0 }
}

test "campaigns of opposite stances aren't twins unless their wording is alike" {
  other = Submission { stance: :support, text: "Fell the old trees, and build the lanes." }
  study = Study(List.filled(3, Submission { stance: :oppose, text: form }) + List.filled(3, other))
  expect study.campaigns.size == 2 and twins(study, 0).is_empty()
}

test "a letter that was sent again with another signature is still quoted once" {
  endings: List<Text> = ["", "\nAnn", "\n\nAnn Lee\n4 Elm Road", " Now.\nAnn"]
  study = Study(endings.map(it => Submission { name: "Ann Lee", stance: :oppose, text: "No.{it}" }))
  expect remarks(study, [0, 1, 2, 3], :everything)
    == [Remark { row: 3, times_sent: 1 }, Remark { row: 2, times_sent: 3 }]
}
