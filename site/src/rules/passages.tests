fn form() -> List<Sentence> {
  text = "Keep the trees. They give shade to the whole street. Birds nest there."
  form_letter.recover([Submission { stance: :oppose, text }], [0])
}

fn marked(text: Str, name: Str = "") -> List<Passage> {
  mark(Submission { name, stance: :oppose, text }, form())
}

fn roles(text: Str, name: Str = "") -> List<Role> {
  marked(text, name).map(passage => passage.role).filter(role => role != :spacing)
}

test "sentences are kept, changed, added or left out" {
  text = "KEEP THE TREES!! They give shade to my whole house. i  planted one, <b>myself</b> 🌳"
  expect roles(text) == [:common(0), :changed(1), :added]
  expect left_out(marked(text), form()) == [2]
  expect marked(text).filter(it => it.is_personal()).map(it => copy it.text)
    == ["They give shade to my whole house.", "i  planted one, <b>myself</b> 🌳"]
}

test "a sentence like one that was kept is an addition" {
  expect roles("Birds nest there. Bats nest there.") == [:common(2), :added]
}

test "one word that turns a sentence round is a change" {
  expect roles("Never keep the trees.") == [:changed(0)]
}

test "a rewrite shares half of its words with the sentence that it replaces" {
  expect roles("Keep the lanes for buses.") == [:changed(0)]
  expect roles("Keep the lanes for school buses.") == [:added]
}

test "a signature isn't a personal addition, but what follows one is" {
  expect roles("Keep the trees.\n\nAnn Lee", name: "Ann Lee") == [:common(0), :signature]
  expect roles("Keep the trees.\nAnn Lee\nPS Hurry", name: "Ann Lee")
    == [:common(0), :added, :added]
}

test "a mark that turns a sentence round is a change" {
  (common, changed) = each(
    ("No more cars.", "No, more cars."),
    ("We need this plan.", "We need this plan?"),
    ("The plan is safe.", "The plan is “safe”."),
    ("It costs 1.5 million.", "It costs 1-5 million."),
    ("People > cars.", "People < cars."),
    ("Keep the spaces.", "Keep ½ the spaces."),
  )
  wording = form_letter.recover([Submission { stance: :oppose, text: common }], [0])
  expect mark(Submission { stance: :oppose, text: changed }, wording)
    == [Passage { text: changed, role: :changed(0) }]
}
