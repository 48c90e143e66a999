import ../testing/fixtures { nine_letters, parking_form }
import ./response_file
import ./themes { no_theme }

fn study_of(sent: [(Text, Text)]) -> Study {
  Study(response_file.read(fixtures.objections(sent)).submissions)
}

fn groups(study: Study) -> List<Size?> { study.entries.map(entry => entry.campaign) }

fn wording(study: Study, campaign: Int) -> List<Text> {
  study.campaigns[campaign].form.map(sentence => copy sentence.text)
}

fn quoted(study: Study, row: Int) -> List<Text> {
  study.letters[row].passages.filter(it => it.is_personal()).map(it => copy it.text)
}

test "a move can change the common wording, and so what's quoted from other letters" {
  begun = study_of(nine_letters)
  expect groups(begun) == [0, 0, 0, 1, 1, 1, none, none, none]
    and wording(begun, 1).join(" ") == parking_form
  moved = move(begun, 6, 1)
  expect groups(moved) == [0, 0, 0, 1, 1, 1, 1, none, none]
  expect wording(moved, 1).join(" ") == parking_form.replace(" Think again.", "")
  expect [3, 4, 5, 6].map(row => quoted(moved, row).join("|"))
    == ["Think again.", "Think again.", "", fixtures.timber]
  expect put_back(moved, 6) == begun
}

test "a letter that's moved in has a swapped answer quoted too" {
  usual = fixtures.answered(["Yes.", "No."])
  begun = study_of([
    ("Ann Lee", usual),
    ("Bo Chan", usual),
    ("Cy Diaz", usual),
    ("Di Eze", "Do you want a bike lane? Yes."),
  ])
  expect groups(begun) == [0, 0, 0, none] and quoted(move(begun, 3, 0), 3) == ["Yes."]
}

test "only a single voice with a comment can move, and only to a campaign of its stance" {
  var sent = response_file.read(fixtures.ten_letters()).submissions
  for text in ["No.", "", " \n", "\u{a0}"] { sent.push(Submission { stance: :oppose, text }) }
  sent.push(Submission { stance: :unstated, text: "No." })
  study = Study(sent)
  expect [0, 8, 9, 10, 11, 12, 13, 14].map(row => destinations(study, row))
    == [[], [1], [], [0], [], [], [], []]
  expect destinations(move(study, 8, 1), 8) == []
}

test "the same text moves too, however it's typed or signed, but one that's only alike stays" {
  begun = study_of(
    nine_letters + [
      ("Jo Kim", "LEAVE my stop where it is!\nJo Kim"),
      ("Ivy Jones", "Leave my stop where it is."),
      ("Ivy Jones", "Leave my bus stop where it is."),
    ]
  )
  expect [8, 9, 10, 11].map(row => companions(begun, row)) == [2, 2, 2, 0]
  moved = move(begun, 9, 0)
  expect groups(moved)[8..] == [0, 0, 0, none]
  expect put_back(moved, 10) == begun
}

const lines: List<Text> = [
  "Save our parking on Alder Street.",
  "The shops depend on people who drive here.",
  "Think again.",
  "Keep the buses running past my door.",
  "I am 91.",
]

type Line = Int where 0 <= it < 5
type Lines = List<Line> where it.size <= 2
type Sender = ann | bo | cy | di | ed | flo
data Sent { sender: Sender, is_for: Bool, lines: Lines }
type Post = List<Sent> where it.size <= 6

// Three campaigns that one more sender can reword, of which the last supports.
fn campaign_letters() -> List<Sent> {
  var post = List<Sent>()
  for (is_for, first) in [(false, Line(0)), (false, Line(3)), (true, Line(1))] {
    post.push(Sent { sender: :ann, is_for, lines: [first, 2] })
    post.push(Sent { sender: :bo, is_for, lines: [first, 2] })
    post.push(Sent { sender: :cy, is_for, lines: [first] })
  }

  post
}

// The rest is a slow model, written from README.md's rules and not from the code.
fn is_usual(post: [Sent], homes: [Size?], campaign: Size?, is_wanted: fn([Line]) -> Bool) -> Bool {
  var members = List<Sent>()
  for row, sent in post {
    if homes[row] == campaign { members.push(sent) }
  }

  users = members.filter(sent => is_wanted(sent.lines))
  Set.of(users.map(sent => sent.sender)).size * 2 > Set.of(members.map(sent => sent.sender)).size
}

fn common_lines(post: [Sent], homes: [Size?], campaign: Size?) -> Set<Text> {
  Set.of(
    lines.filter(line => is_usual(post, homes, campaign, it => it.any(at => lines[at] == line)))
  )
}

// Only two of the lines are short enough to be answers, and only a second line follows another.
fn has_swapped(post: [Sent], homes: [Size?], row: Int) -> Bool {
  [question, given] = post[row].lines else return false
  usual =
    [Line(2), 4].filter(answer => is_usual(post, homes, homes[row], it => it == [question, answer]))
  given is 2 | 4 and not usual.is_empty() and not usual.has(given)
}

fn figures(study: Study, themes: Themes) -> List<List<tally.Split>> {
  tagged = tagging.apply(study, themes)
  Voice.all.flat_map(voice => [
    counting.bars(tagged, voice, Filters {}, :stance),
    counting.bars(tagged, voice, Filters {}, :neighborhood),
    counting.bars(tagged, voice, Filters {}, :period),
    tally.theme_bars(tagged.entries, voice, Filters {}, [1, no_theme]),
  ])
}

test "any moves agree with a plain model, and putting all back in any order undoes them" (
  drawn: Post,
  steps: List<(u8, u8)>,
  first_back: u8,
) {
  post = campaign_letters() + drawn + [Sent { sender: :flo, is_for: false, lines: [4] }]
  begun = Study(post.map(sent => Submission {
    name: sent.sender.name,
    stance: if sent.is_for { :support } else { :oppose },
    text: sent.lines.map(at => copy lines[at]).join(" "),
  }))

  expect begun.campaigns.size >= 3
  var themes = Themes()
  themes.tag(themes.make("Doubt"), "Think again.")
  alone = counting.rows(begun, Filters.only(none))
  var study = begun, homes = groups(begun)
  for (letter, choice) in steps {
    row = alone.get(Int(letter) % max(alone.size, 1)) else return
    var home: Size? = none
    if homes[row] is none {
      choices = destinations(study, row)
      expect choices.is_empty() == post[row].lines.is_empty()
      if choices.is_empty() { continue }
      campaign = choices[Int(choice) % choices.size]
      (study, home) = (move(study, row, campaign), campaign)
    } else {
      study = put_back(study, row)
    }

    for at, sent in post {
      if sent.is_for == post[row].is_for and sent.lines == post[row].lines { homes[at] = home }
    }

    expect groups(study) == homes and figures(study, themes) == figures(begun, themes)
    for at, sent in post {
      common = if homes[at] is none { Set() } else { common_lines(post, homes, homes[at]) }
      if homes[at] is some(campaign) { expect Set.of(wording(study, campaign)) == common }
      var own = List<Text>()
      for nth, line in sent.lines {
        if not common.has(lines[line]) or (nth == 1 and has_swapped(post, homes, at)) {
          own.push(lines[line])
        }
      }

      expect quoted(study, at) == own
      expect study.letters[at].is_moved == (homes[at] != begun.entries[at].campaign)
    }
  }

  for at in 0..alone.size {
    row = alone[(at + Int(first_back)) % alone.size]
    if study.letters[row].is_moved { study = put_back(study, row) }
  }

  expect study == begun
}
