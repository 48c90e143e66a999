import ../fixture { form }
import ./reading
import ./study { Study }
import ./submission { Submission }

// Returns the form letter with these lines after it.
fn sent(name: Str, lines: [Text]) -> Submission {
  text = form + lines.map(line => "\n{line}").join("")
  Submission { name, email: "{name}@example.org", neighborhood: "Docks", stance: :oppose, text }
}

fn three_and_di(lines: [Text]) -> List<Submission> {
  [sent("Ann Lee", []), sent("Bo Chan", []), sent("Cy Diaz", []), sent("Di Eze", lines)]
}

fn expect_one_campaign(submissions: [Submission], texts: Int = 1, quoted: [Text] = []) {
  study = Study(submissions)
  expect study.campaigns.size == 1
  expect study.entries.all(entry => entry.group == 0 and entry.speaks_for_person)
  expect study.entries.count(entry => entry.speaks_for_text) == texts
  quotes = study.letters.flat_map(letter => reading.quotes(letter, :everything))
  expect quotes.map(quote => copy quote.text) == quoted
}

test "form letters signed with a closing, a name and a street are one text" {
  expect_one_campaign([
    sent("Ann Lee", ["Sincerely,", "Ann Lee", "1 Elm Road"]),
    sent("Bo Chan", ["Sincerely,", "Bo Chan", "2 Elm Road"]),
    sent("Cy Diaz", ["Sincerely,", "Cy Diaz", "3 Elm Road"]),
  ])
}

test "a letter can be signed in capitals, by a first name or with a full stop" {
  expect_one_campaign([
    sent("Ann Lee", []),
    sent("Bo Chan", ["BO CHAN"]),
    sent("Cy Diaz", ["Cy"]),
    sent("Di Eze", ["Di Eze."]),
  ])
}

test "a signature can have three address lines" {
  expect_one_campaign(three_and_di(["Di Eze", "4 Elm Road", "Docks", "Springfield, IL 62704"]))
}

test "an addition above a signature is quoted by itself" {
  letters = three_and_di(["my MOTHER is 91", "Di Eze", "4 Elm Road"])
  expect_one_campaign(letters, texts: 2, quoted: ["my MOTHER is 91"])
}

test "a name that's followed by a sentence isn't a signature" {
  lines: List<Text> = ["Di Eze", "3 children were hurt here."]
  expect_one_campaign(three_and_di(lines), texts: 2, quoted: lines)
}

test "someone else's name isn't a signature" {
  lines: List<Text> = ["Ann Lee", "4 Elm Road"]
  expect_one_campaign(three_and_di(lines), texts: 2, quoted: lines)
}
