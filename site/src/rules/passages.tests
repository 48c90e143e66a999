import unicode

fn trees_wording() -> List<Sentence> {
  text = "Keep the trees. They give shade to the whole street. Birds nest there."
  form_letter.recover([Submission { stance: :oppose, text }], [0])
}

fn marked(text: Str, name: Str = "") -> List<Passage> {
  mark(Submission { name, stance: :oppose, text }, trees_wording())
}

fn roles(text: Str, name: Str = "") -> List<Role> {
  marked(text, name).map(passage => passage.role).filter(role => role != :spacing)
}

test "sentences are kept, changed, added or left out" {
  text = "KEEP THE TREES!! They give shade to my whole house. i  planted one, <b>myself</b> 🌳"
  expect roles(text) == [:common(0), :changed(1), :added]
  expect left_out(marked(text), trees_wording()) == [2]
  expect marked(text).filter(it => it.is_personal()).map(it => copy it.text)
    == ["They give shade to my whole house.", "i  planted one, <b>myself</b> 🌳"]
}

test "a sentence like one that was kept is an addition" {
  expect roles("Birds nest there. Bats nest there.") == [:common(2), :added]
}

test "one word that turns a sentence round is a change" {
  expect roles("Never keep the trees.") == [:changed(0)]
}

test "a rewrite shares half of its words with the sentence that it replaces" {
  expect roles("Keep the lanes for buses.") == [:changed(0)]
  expect roles("Keep the lanes for school buses.") == [:added]
}

test "a signature isn't a personal addition, but what follows one is" {
  expect roles("Keep the trees.\n\nAnn Lee", name: "Ann Lee") == [:common(0), :signature]
  expect roles("Keep the trees.\nAnn Lee\nPS Hurry", name: "Ann Lee")
    == [:common(0), :added, :added]
}

test "a dash that leads into a signature doesn't change the sentence before it" {
  expect roles("Keep the trees – Ann Lee", name: "Ann Lee") == [:common(0), :signature]
}

test "a mark that turns a sentence round is a change" {
  (common, changed) = each(
    ("No more cars.", "No, more cars."),
    ("We need this plan.", "We need this plan?"),
    ("The plan is safe.", "The plan is “safe”."),
    ("It costs 1.5 million.", "It costs 1-5 million."),
    ("People > cars.", "People < cars."),
    ("Keep the spaces.", "Keep ½ the spaces."),
  )
  wording = form_letter.recover([Submission { stance: :oppose, text: common }], [0])
  expect mark(Submission { stance: :oppose, text: changed }, wording)
    == [Passage { text: changed, role: :changed(0) }]
}

// The claims take it on trust that two sentences are the same, so this tries that from outside.
test "any character that can be seen is quoted, wherever it's put into a sentence" (drawn: Char) {
  before = each("Ke", "Keep", "Keep ", "Keep the tree")
  for c in "{drawn}!\"#%&'()*,-./:;<=>?@[\\]^_`|~½²‰‽“—…。".chars {
    if c.is_space() or unicode.category(c) is :control | :format { continue }
    typed = "{before}{c}{"Keep the trees."[before.size..]}"
    own = marked("{typed} Birds nest there.").filter(it => it.role is not :common(_))
    expect own.map(passage => copy passage.text).join("") == "{typed} "
  }
}

test "the way that a sentence is typed or laid out isn't a change" {
  common =
    "Don't close the so-called \"high street\", or any of the roads that lead to it, for a trial."
  (from, to) = each(
    ("close", "CLOSE"),
    ("Don't", "Don’t"),
    ("\"high street\"", "“high street”"),
    ("so-called", "so – called"),
    (", or", " ,or"),
    ("that ", "that\r\n"),
    ("that ", "that\n> > "),
    ("Don't", each("> Don't", "- Don't", "•\tDon't")),
    ("trial.", each("trial", "trial!!", "trial…", "trial,", "trial.\u{200b}")),
  )
  wording = form_letter.recover([Submission { stance: :oppose, text: common }], [0])
  letter = Submission { stance: :oppose, text: common.replace(from, to) }
  expect mark(letter, wording) == [Passage { text: letter.text, role: :common(0) }]
}

// Marks the last letter against the wording of them all. Each is a sender and what they wrote.
fn own_words_of_last(sent: [(Text, Text)]) -> List<Text> {
  letters = sent.map(((name, text)) => Submission { name, stance: :oppose, text })
  wording = form_letter.recover(letters, List.filled_by(letters.size, row => row))
  mark(letters[letters.size - 1], wording).filter(it => it.is_personal()).map(it => copy it.text)
}

fn quoted_after_three(usual: Str, changed: Str) -> Text {
  own_words_of_last([("Ann", usual), ("Bo", usual), ("Cy", usual), ("Di", changed)]).join("|")
}

// These are the rule for answers, and the limits that README.md gives for it.
test quoted_after_three {
  "Shall we dig? Not at all. Is it safe? Yes.", "Shall we dig? Yes. Is it safe? Not at all." => "Yes.|Not at all."
  "Shall we dig? Not now or ever. Yes.", "Shall we dig? Yes. Not now or ever."     => ""
  "Shall we dig? Yes. Not now or ever.", "Shall we dig? Not now or ever. Yes."     => ""
  "Shall we dig here? Yes. No.", "Shall we dig here? Hmm. No."                     => "Hmm."
  "Shall we dig here? Yes. No.", "Shall we dig there? No."                         => "Shall we dig there?"
  "We need more trees. Act now. Thank you.", "We need more trees. Thank you."      => "Thank you."
  "Cars. Agreed? Yes. Bikes. Agreed? No.", "Cars. Agreed? No. Bikes. Agreed? Yes." => "No.|Yes."
  "Cars. Agreed? Yes. Bikes. Agreed? No.", "Bikes. Agreed? No. Cars. Agreed? Yes." => ""
  "A? Yes. B? No. C? Yes.", "A? No. B? No. C? Yes."                                => "No.|B?"
}

test "an answer is usual only if more than half of the people gave it, however often they wrote" {
  (yes, no) = ("Shall we dig here? Yes. Is it safe enough? No.", "Shall we dig here? No. Yes.")
  expect own_words_of_last([("Ann", yes), ("Bo", yes), ("Cy", no)]) == ["No."]
  expect own_words_of_last([("Ann", yes), ("Ann", yes), ("Bo", yes), ("Cy", no), ("Di", no)])
    .is_empty()
}

test "an unchanged copy is quoted if its lines are short, or its stops have no space after them" {
  usual = "Keep the trees. They give shade to the whole street."
  expect quoted_after_three(usual, usual.replace("to the", "to\nthe"))
    == "They give shade to|the whole street."
  expect quoted_after_three(usual, usual.replace(". ", ".")) == usual.replace(". ", ".")
}
