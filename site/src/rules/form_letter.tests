fn from(email: Str, text: Str) -> Submission { Submission { email, stance: :oppose, text } }

fn form_of(letters: [Submission]) -> List<Sentence> {
  recover(letters, List.filled_by(letters.size, row => row))
}

fn common(texts: [Text]) -> List<Text> {
  form_of(texts.map(text => from("", text))).map(sentence => copy sentence.text)
}

test "the wording is recovered even though nobody sent it unchanged" {
  texts: List<Text> = [
    "I am a baker. KEEP THE TREES! They give shade.",
    "Keep the trees. They give shade. Birds nest there.",
    "Birds nest there. Keep the trees. I love them.",
    "Keep the trees. They give shade. I am ten. Birds nest there.",
  ]
  expect common(texts) == ["Keep the trees.", "They give shade.", "Birds nest there."]
}

test "the sentences are in their usual order, even if the first sender moved them" {
  expect common(["Now. Stop.", "Stop. Now.", "Stop. Now."]) == ["Stop.", "Now."]
}

test "half of the senders isn't enough" {
  expect common(["Stop. Now.", "Stop. Now.", "Stop.", "Stop."]) == ["Stop."]
}

test "one person's sentence isn't common, however often they send it" {
  repeats = List.filled(20, from("ann@example.org", "Keep the trees. I planted them."))
  others: List<Submission> = [from("", "Keep the trees."), from("", "Keep the trees.")]
  expect form_of(repeats + others).map(sentence => copy sentence.text) == ["Keep the trees."]
}

test "a person who used a sentence in any of their letters counts for it, and an outsider doesn't" {
  sent: List<Submission> = [
    from("", "Wait. Now."),
    from("ann@example.org", "Stop. Now."),
    from("ann@example.org", "Stop."),
    from("ANN@example.org", "Stop. Wait. Wait."),
    from("", "Stop. Now."),
    from("", "Stop."),
  ]
  expect recover(sent, [1, 2, 3, 4, 5]).map(sentence => copy sentence.text) == ["Stop.", "Now."]
  expect recover(sent, []).is_empty()
}

test "a campaign is called by its first sentence after the greeting" {
  expect headline(form_of([from("", "Dear Council\nKeep the trees. Please.")])) == "Keep the trees."
  expect headline(form_of([from("", "Dear Council,")])) == "Dear Council,"
  expect headline([]) is none
}

test "one person's spelling and order aren't the campaign's, however often they send them" {
  repeats = List.filled(20, from("ann@example.org", "NOW!!! KEEP THE TREES!!!"))
  others = List.filled(3, from("", "Keep the trees. Now."))
  expect form_of(repeats + others).map(sentence => copy sentence.text)
    == ["Keep the trees.", "Now."]
}

table Typed | text: Str {
  plain     | "Keep the trees. "
  shouted   | "KEEP THE TREES!!! "
  urged     | "Now. "
  hurried   | "now! "
  own       | "I am 91. "
}

test "sending a letter again changes nothing in the common wording" (
  post: List<(List<Typed>, u8)>,
) {
  var once = List<Submission>(), again = List<Submission>()
  for sender, (typed, times) in post {
    letter = from("{sender}@example.org", typed.map(it => Text(it.text)).join(""))
    once.push(letter)
    again.extend(List.filled(1 + times % 5, letter))
  }

  expect form_of(again) == form_of(once)
}
