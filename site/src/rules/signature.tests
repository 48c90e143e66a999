import ../testing/fixtures { parking_form }
import ./counting
import ./reading
import ./study { Study }
import ./submission { Submission }
import ./tally { Filters }

// Returns the form letter with these lines after it.
fn sent(name: Str, lines: [Text]) -> Submission {
  text = parking_form + lines.map(line => "\n{line}").join("")
  Submission { name, email: "{name}@example.org", neighborhood: "Docks", stance: :oppose, text }
}

fn three_and_di(lines: [Text]) -> List<Submission> {
  [sent("Ann Lee", []), sent("Bo Chan", []), sent("Cy Diaz", []), sent("Di Eze", lines)]
}

fn expect_one_campaign(submissions: [Submission], texts: Int = 1, quoted: [Text] = []) {
  study = Study(submissions)
  expect study.campaigns.size == 1
  expect study.entries.all(entry => entry.campaign == 0 and entry.speaks_for_person)
  expect study.entries.count(entry => entry.speaks_for_text) == texts
  quotes = study.letters.flat_map(letter => reading.quotes(letter, :everything))
  expect quotes.map(quote => copy quote.text) == quoted
}

test "form letters signed with a closing, a name and a street are one text" {
  expect_one_campaign([
    sent("Ann Lee", ["Sincerely,", "Ann Lee", "1 Elm Road"]),
    sent("Bo Chan", ["Sincerely,", "Bo Chan", "2 Elm Road"]),
    sent("Cy Diaz", ["Sincerely,", "Cy Diaz", "3 Elm Road"]),
  ])
}

test "a letter can be signed in capitals, by a first name or with a full stop" {
  expect_one_campaign([
    sent("Ann Lee", []),
    sent("Bo Chan", ["BO CHAN"]),
    sent("Cy Diaz", ["Cy"]),
    sent("Di Eze", ["Di Eze."]),
  ])
}

test "a signature can have three address lines" {
  expect_one_campaign(three_and_di(["Di Eze", "4 Elm Road", "Docks", "Springfield, IL 62704"]))
}

test "an addition above a signature is quoted by itself" {
  letters = three_and_di(["my MOTHER is 91", "Di Eze", "4 Elm Road"])
  expect_one_campaign(letters, texts: 2, quoted: ["my MOTHER is 91"])
}

test "a name that's followed by a sentence isn't a signature" {
  lines: List<Text> = ["Di Eze", "3 children were hurt here."]
  expect_one_campaign(three_and_di(lines), texts: 2, quoted: lines)
}

test "someone else's name isn't a signature" {
  lines: List<Text> = ["Ann Lee", "4 Elm Road"]
  expect_one_campaign(three_and_di(lines), texts: 2, quoted: lines)
}

fn hidden(text: Str, name: Str = "Ann Lee", neighborhood: Str = "Old Town") -> Text {
  text[strip(text, name, neighborhood).size..]
}

test "a whole name can follow a pause, but a first name has to be alone on its line" {
  before = each("No. ", "No!", "No? ", "Yours,\t", "No - ", "No – ", "No\n—")
  expect hidden("{before}ANN  lee,\n4 Elm Road") == "ANN  lee,\n4 Elm Road"
  expect hidden("{before}Ann\n4 Elm Road") == ""
}

test "no other part of a name is a signature, and nor is a name inside a sentence" {
  ending =
    each("Lee", "Joann", "Joann Lee", "Ask Ann Lee", "Ann!", "Ann Lee...", "Ann Lee, 4 Elm Road")
  expect hidden("No.\n{ending}") == ""
}

test "some of the letter has to come before a signature" {
  expect hidden(each("", "Ann Lee", " \n\nAnn Lee", "Ann\n4 Elm Road")) == ""
  expect hidden("Ann\nAnn Lee") == "Ann Lee"
}

test "without a name, an address isn't a signature" {
  expect hidden("No.\n4 Elm Road", name: each("Ann Lee", "", " ", ".")) == ""
  expect hidden("No..", name: ".") == ""
}

test "a name's own spaces and full stop can be left out" {
  signed = each("J. R. Ray Jr.", "J.R. Ray Jr", "J. R. Ray Jr.,", "J. R.\nRay Jr.\nOldtown")
  expect hidden("No.\n{signed}", name: "J. R. Ray Jr.") == signed
}

test "a neighborhood has to keep the limits on any address line" {
  neighborhood = each("Elm St.", "The streets to the north of Alder")
  expect hidden("No.\nAnn Lee\n{neighborhood}", neighborhood: neighborhood) == ""
}

// Hill lives in a neighborhood of that name, so one of Hill's address lines is also a first name.
table Sender | whole: Str          | first: Str | home: Str {
  ann        | "Ann Lee"           | "Ann"      | "Docks"
  zoe        | " Zoë-Jo  Strauß"   | "Zoë-Jo"   | "Old Town"
  hill       | "Hill O'Brien, Jr." | "Hill"     | "Hill"
  yang       | "Yang Yang"         | "Yang"     | "Docks"
  bo         | "Bo"                | "Bo"       | "Old Town"
}

// None of these is signed, though some come close.
table Draft | before: Str  | has_form: Bool | after: Str {
  plain     | ""           | true           | ""
  padded    | ""           | true           | " \n"
  closed    | ""           | true           | "\nSincerely,"
  added     | ""           | true           | "\nmy MOTHER is 91"
  numbered  | ""           | true           | "\n3 children were hurt"
  thanked   | ""           | true           | " Thanks, Yang"
  single    | "Fix drains" | false          | ""
  wordless  | ":("         | false          | ""
}

table Line | written: Str {
  street   | "17 Elm Road,"
  longest  | "12-14 St. Mary's Road, Flat 3"
  town     | "Springfield, IL 62704"
  home     | ""
}

table Stop  | mark: Str {
  unmarked  | ""
  full_stop | "."
  comma     | ","
}

table Gap | between: Str {
  single  | "\n"
  windows | "\r\n"
  blank   | " \n\t\n\n  "
}

type Typing = as_given | upper | lower | spaced | decomposed
type Address = List<Line> where it.size <= 3

data Signing { is_whole: Bool, typing: Typing, stop: Stop, address: Address, gap: Gap, end: Gap? }

fn typed(text: Str, typing: Typing) -> Text {
  match typing {
    :as_given => text
    :upper => unicode.upper(text)
    :lower => unicode.lower(text)
    :spaced => text.replace(" ", " \u{a0}\t")
    :decomposed => unicode.nfd(text)
  }
}

fn signature_of(sender: Sender, how: Signing) -> Text {
  name = Text(if how.is_whole { sender.whole } else { sender.first }) + how.stop.mark
  address = how.address.map(line => Text(if line == :home { sender.home } else { line.written }))
  lines = ([name] + address).map(line => "{how.gap.between}{typed(line, how.typing)}")
  lines.join("") + (how.end?.between else "")
}

fn drafted(sender: Sender, draft: Draft, ending: Str = "") -> Submission {
  text = "{draft.before}{if draft.has_form { parking_form } else { "" }}{draft.after}{ending}"
  Submission { name: sender.whole, neighborhood: sender.home, stance: :oppose, text }
}

type Post = List<(Sender, Draft, Signing)> where it.size <= 8

test "signing letters changes no campaign, count or quotation" (post: Post) {
  // Everyone sends the form, and then each of these letters comes twice, and is signed once.
  others = Sender.all.map(sender => drafted(sender, :plain)) + post.map(it => drafted(it.0, it.1))
  unsigned = Study(others + post.map(it => drafted(it.0, it.1)))
  signed = Study(others + post.map(it => drafted(it.0, it.1, signature_of(it.0, it.2))))
  rows = counting.rows(signed, Filters {})
  expect signed.entries == unsigned.entries and signed.campaigns == unsigned.campaigns
  expect reading.makeup(signed, rows) == reading.makeup(unsigned, rows)
  expect signed.letters.map(letter => reading.quotes(letter, :everything))
    == unsigned.letters.map(letter => reading.quotes(letter, :everything))
  expect reading.remarks(signed, rows, :everything) == reading.remarks(unsigned, rows, :everything)
}

// Each of these just misses being an address.
table Postscript | written: Str {
  stopped        | "3 children were hurt here. "
  exclaimed      | "20 is plenty!"
  asked          | "84 spaces?"
  seven_words    | "3 of my children were hurt here"
  four_digits    | "Resident since 1984"
  elsewhere      | "Riverside"
  four_lines     | "1 Elm House\n4 Elm Road\n5th Ward\nSpringfield, IL 62704"
}

test "a signature that anything else follows hides nothing" (
  sender: Sender,
  draft: Draft,
  how: Signing,
  postscript: Postscript,
) {
  letter = drafted(sender, draft, "{signature_of(sender, how)}\n{postscript.written}")
  expect letter.body() == letter.text
}
