import ../testing/fixtures

const shops_form =
  "Please keep the parking on Alder Street. Our shops depend on people who drive here. "
    + "Older residents cannot walk far with their bags. Think again before you sign this plan."

const lanes_form =
  "Build the bike lanes now. Children deserve a safe way to get to school each day."

fn letters(texts: [Text], stance: Stance = :oppose) -> List<Submission> {
  texts.map(text => Submission { stance, text })
}

fn homes(texts: [Text]) -> List<Size?> { group(letters(texts)).campaign_of }

expect homes([]).is_empty()

test "edited copies join their campaign, the largest comes first, and the rest stand alone" {
  texts: List<Text> = [
    lanes_form,
    shops_form,
    "{shops_form} My knees are bad.",
    lanes_form,
    "Trees drop leaves.",
    shops_form.replace("Our shops", "Local traders"),
    lanes_form,
    shops_form.upper_ascii(),
  ]
  expect homes(texts) == [1, 0, 0, 1, none, 0, 1, 0]
}

test "the same letter with opposite stances makes two campaigns" {
  sent = letters([shops_form, shops_form, shops_form, shops_form])
    + letters([shops_form, shops_form, shops_form], stance: :support)
  grouping = group(sent)
  expect grouping.campaign_of == [0, 0, 0, 0, 1, 1, 1]
  expect grouping.stances == [:oppose, :support]
}

test "two people aren't a campaign, however often they write" {
  sent = List.filled_by(9, i => Submission {
    email: "{i % 2}@example.org",
    stance: :oppose,
    text: shops_form,
  })

  expect group(sent).members(none).size == 9
}

test "a campaign is found even if every sender added to it" {
  texts: List<Text> = [
    "{shops_form} I am a baker.",
    "My mother is ill. {shops_form}",
    "{shops_form} Thank you all.",
  ]
  expect homes(texts) == [0, 0, 0]
}

test "a long addition doesn't hide a form letter, but quoting a slogan isn't sending one" {
  essay = List.filled_by(200, i => "word{i}").join(" ")
  slogan = "Save our street from this plan."
  texts: List<Text> = [
    shops_form,
    shops_form,
    shops_form,
    "{shops_form} {essay}",
    slogan,
    slogan,
    slogan,
    "{slogan} {essay}",
  ]
  expect homes(texts) == [0, 0, 0, 0, 1, 1, 1, none]
}

test "a letter has to keep half of the phrases" {
  whole = "a b c d e f g h i j"
  expect homes([whole, whole, whole, "a b c d e f", "a b c d e"]) == [0, 0, 0, 0, none]
}

fn run_of(word: Str, count: Int) -> Text { List.filled_by(count, i => "{word}{i}").join(" ") }

test "the phrases that a letter keeps have to be twenty, or half of its own" {
  // A run of words has two fewer phrases than words.
  (kept, added, home) = each((22, 100, some(0)), (21, 100, none), (12, 10, some(0)), (12, 11, none))
  slogan = run_of("slogan", kept)
  expect homes([slogan, slogan, slogan, "{slogan} {run_of("own", added)}"]) == [0, 0, 0, home]
}

test "a letter that matches two campaigns joins the one that it shares more with" {
  rival = "{lanes_form} Every street should be one where a child can cycle alone."
  expect homes([rival, rival, rival, shops_form, shops_form, shops_form, "{rival} {shops_form}"])
    == [1, 1, 1, 0, 0, 0, 0]
}

test "a letter that best matches what only two people sent still joins a campaign that it matches" {
  essay = List.filled_by(60, i => "word{i}").join(" ")
  sent = letters([shops_form, shops_form, shops_form]) + [
    Submission { email: "ann@example.org", stance: :oppose, text: essay },
    Submission { email: "ann@example.org", stance: :oppose, text: "{essay} Again." },
    Submission { email: "bo@example.org", stance: :oppose, text: "{shops_form} {essay}" },
  ]
  expect group(sent).campaign_of == [0, 0, 0, none, none, 0]
}

test "blank letters stand alone" { expect homes(["", " ", "", ""]) == [none, none, none, none] }

data Sent { sender: u8, stance: Stance, parts: List<u8> }

test "every campaign has enough senders, and identical letters stay together" (sent: List<Sent>) {
  parts = shops_form.split_text(". ")
  submissions = sent.map(letter => Submission {
    email: "{letter.sender % 6}@example.org",
    stance: letter.stance,
    text: letter.parts.map(part => "{parts[part % 4]}.").join(" "),
  })

  grouping = group(submissions)
  for campaign in 0..grouping.stances.size {
    expect Set.of(grouping.members(campaign).map(row => submissions[row].person(row))).size >= 3
  }

  for a, first in submissions {
    // Three people who sent the same words never stand alone.
    copies = submissions.filter(it => it.stance == first.stance and it.text == first.text)
    if not first.text.is_empty() and Set.of(copies.map(it => copy it.email)).size >= 3 {
      expect grouping.campaign_of[a] is not none
    }

    for b, second in submissions {
      if first.stance == second.stance and first.text == second.text {
        expect grouping.campaign_of[a] == grouping.campaign_of[b]
      }
    }
  }
}

fn from(sender: Int, text: Str) -> Submission {
  Submission { email: "{sender}@example.org", stance: :oppose, text }
}

test "a sender who revises a long addition doesn't break up the campaign" {
  drafts = List.filled_by(3, draft => from(0, "{shops_form} {run_of("own", 60)} Draft {draft}."))
  sent = drafts + [from(1, "{shops_form} I am a baker."), from(2, "{shops_form} My mother is ill.")]
  expect group(sent).campaign_of == [0, 0, 0, 0, 0]
}

test "a paragraph that a few senders share doesn't split their campaign in two" {
  // A reference number makes each letter a distinct text of its own.
  texts = List.filled(10, Text(shops_form))
    + List.filled(3, "{shops_form} {run_of("shared", 24)}")
    + List.filled(3, Text(shops_form.first_bytes(112)))
  expect homes(List.filled_by(16, at => "{texts[at]} Ref{at}")) == List<Size?>.filled(16, 0)
}

type Drafts = Int where 1 <= it <= 4

test "three people who send one form are a campaign, whatever each adds and revises" (
  senders: [(u8, Drafts); 3],
) {
  var sent = List<Submission>()
  for sender, (added, drafts) in senders {
    own = run_of("own{sender}x", added)
    sent.extend(
      List.filled_by(drafts, draft => from(sender, "{shops_form} {own} Ref{sender}x{draft}"))
    )
  }

  expect group(sent).campaign_of == List<Size?>.filled(sent.size, 0)
}

// These count words. `shared` is how many came from a paragraph that others may have added too.
data Copied { cut: Int where 0 <= it <= 18, shared: Int where 0 <= it <= 36, own: u8 }
type Copies = List<Copied> where it.size <= 8

test "all who keep half of a form are in its one campaign, though no two copies are the same" (
  copies: Copies,
) {
  // Most senders keep the whole form, and add only a reference number.
  edited = List.filled_by(copies.size, at => {
    Copied { cut, shared, own } = copies[at]
    "{run_of("form", 40 - cut)} {run_of("shared", shared)} {run_of("own{at}x", own)}"
  })

  texts = edited + List.filled(copies.size + 3, run_of("form", 40))
  expect homes(List.filled_by(texts.size, at => "{texts[at]} Ref{at}"))
    == List<Size?>.filled(texts.size, 0)
}

test "a letter that pastes two form letters together joins one, wherever it is in the file" {
  (before, after) = each(([7].list(), List<Int>()), ([], [7]))
  rows = before + [0, 1, 2, 3, 4, 5, 6] + after
  expect homes(rows.map(row => copy fixtures.pasted_letters[row].1))
    == rows.map(row => some(Size(if 4 <= row <= 6 { 1 } else { 0 })))
}

test "campaigns of equal size aren't merged by a letter that pastes them together" {
  ivy = "{fixtures.opening} {fixtures.parking_form} I deliver bread."
  expect homes(fixtures.pasted_letters.map(it => copy it.1) + [ivy]) == [0, 0, 0, 0, 1, 1, 1, 0, 1]
}

test "several who paste don't merge two campaigns, so long as more people sent each form alone" {
  (buses, parking, pasters) = each((4, 4, 3), (30, 20, 19), (6, 30, 5))
  texts = List.filled(buses, "{fixtures.opening} {fixtures.buses_form}")
    + List.filled(parking, "{fixtures.opening} {fixtures.parking_form}")
    + List.filled(pasters, "{fixtures.opening} {fixtures.buses_form} {fixtures.parking_form}")
  found = homes(List.filled_by(texts.size, at => "{texts[at]} Ref{at}"))
  expect found[0] != found[buses] and not found.has(none)
  expect found
    == List.filled(buses, found[0])
      + List.filled(parking, found[buses])
      + List.filled(pasters, found[0])
}

test "a pasted letter doesn't bring in two people who sent only its other half" {
  rows = [0, 1, 2, 3, 4, 5, 7]
  expect homes(rows.map(row => copy fixtures.pasted_letters[row].1)) == [0, 0, 0, 0, none, none, 0]
}

// These count words. A sender may change the one at `changed`, if their form is that long.
data Edited { changed: Int where 0 <= it <= 120, own: Int where 1 <= it <= 30 }
data Planted { length: Int where 32 <= it <= 70, first: [Edited; 3], others: Editors }
type Editors = List<Edited> where it.size <= 3
type Opening = Int where 0 <= it <= 22

// A sender who pastes the forms together, in any order, and may revise what they add.
data Paster { is_reversed: Bool, own: Int where 0 <= it <= 30, drafts: Drafts, place: u8 }

// Returns the letters of each campaign in turn. No two are the same.
fn planted_letters(
  opening: Opening,
  forms: [Planted],
  share_senders: Bool,
) -> List<List<Submission>> {
  List.filled_by(forms.size, at => {
    edits = forms[at].first.list() + forms[at].others
    List.filled_by(edits.size, nth => {
      body = "{run_of("form{at}x", forms[at].length)} ".replace(
        "form{at}x{edits[nth].changed} ",
        "changed{at}x{nth} ",
      )
      own = run_of("own{at}x{nth}x", edits[nth].own)
      from(
        if share_senders { nth } else { at * 10 + nth },
        "{run_of("dear", opening)} {body} {own}",
      )
    })
  })
}

test "pasting form letters together never merges, splits or loses their campaigns" (
  opening: Opening,
  two_forms: [Planted; 2],
  third_form: Planted?,
  share_senders: Bool,
  first_paster: Paster,
  second_paster: Paster?,
) {
  forms = two_forms.list() + [third_form].filter_map(it => it)
  planted = planted_letters(opening, forms, share_senders)
  var sent = planted.flat_map(letters => copy letters)
  var pasted = List<Submission>()
  for nth, paster in [first_paster].list() + [second_paster].filter_map(it => it) {
    var bodies = List.filled_by(forms.size, at => run_of("form{at}x", forms[at].length))
    if paster.is_reversed { bodies.reverse() }
    for draft in 0..paster.drafts {
      own = run_of("pasted{nth}x{draft}x", paster.own)
      pasted.push(from(100 + nth, "{run_of("dear", opening)} {bodies.join(" ")} {own}"))
      sent.insert(Int(paster.place) % (sent.size + 1), pasted[pasted.size - 1])
    }
  }

  grouping = group(sent)
  found = planted.map(letters => Set.of(letters.map(letter => home_of(letter, grouping))).keys())
  expect grouping.stances.size == forms.size
  expect found.sorted_by(it => it[0] else -1)
    == List.filled_by(forms.size, at => [some(Size(at))].list())

  // A form that's longer than the others by more than any edit is the one that they share most
  // with.
  longest = List.filled_by(forms.size, at => at).sorted_by(at => -forms[at].length)
  for letter in pasted {
    expect home_of(letter, grouping) is not none
    if forms[longest[0]].length > forms[longest[1]].length + 9 {
      expect [home_of(letter, grouping)] == found[longest[0]]
    }
  }
}

fn home_of(letter: Submission, grouping: Grouping) -> Size? {
  grouping.campaign_of[grouping.submissions.find(letter) else panic("it was sent")]
}

test "short form letters are kept apart too, whatever their lengths and sizes" {
  (first, second) = (each(6, 7, 12, 23), each(6, 7, 12, 23))
  (more, fewer) = each((3, 3), (4, 3), (9, 3))
  forms = [run_of("bus", first), run_of("park", second)]
  texts = List.filled_by(more + fewer, at => "{forms[if at < more { 0 } else { 1 }]} Ref{at}")
  found = homes(texts + [forms.join(" ")])
  expect Set.of(found[..more]).size == 1 and Set.of(found[more..texts.size]).size == 1
  expect Set.of(found[..texts.size].filter_map(it => it)).size == 2
}

test "a form letter that many sent whole stays one campaign, though others kept either half" {
  (whole, halves) = each((3, 3), (5, 4), (1, 2))
  texts = List.filled(whole, "{run_of("first", 30)} {run_of("second", 30)}")
    + List.filled(halves, "{run_of("first", 30)} second0 second1")
    + List.filled(halves, "first28 first29 {run_of("second", 30)}")
  expect homes(List.filled_by(texts.size, at => "{texts[at]} Ref{at}"))
    == List<Size?>.filled(texts.size, 0)
}
