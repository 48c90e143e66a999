import time
import ./counting
import ./submission { Stance, Submission }
import ./tally { Filters, Split }
import ./themes { no_theme }
import ./voices { Voice }

type Sender = ann | bo | cy

// Lines of one `kind` are the same sentence, and lines with the same `words` are one text. The last
// has the words of Ann's signature.
table Line | text: Str       | kind: Int | words: Str {
  bus      | "No more bus."  | 0         | "no more bus"
  shouted  | "NO MORE BUS!"  | 0         | "no more bus"
  comma    | "No, more bus." | 1         | "no more bus"
  trees    | "Plant trees."  | 2         | "plant trees"
  name     | "Ann!"          | 3         | "ann"
}

type Lines = List<Line> where it.size <= 3
type Day = Int where 1 <= it <= 3
data Sent { sender: Sender, day: Day, is_for: Bool, lines: Lines }
type Post = List<Sent> where it.size <= 10

// Themes are numbered from 1, as their ids are.
type Id = Int where 1 <= it <= 3
type Bar = Int where 0 <= it <= 3

fn study_of(post: [Sent]) -> Study {
  Study(post.map(sent => Submission {
    name: sent.sender.name,
    date: time.Date.parse("2026-03-0{sent.day}"),
    stance: if sent.is_for { :support } else { :oppose },
    text: sent.lines.map(line => "{line.text}\n").join("")
      + if sent.lines.is_empty() { "" } else { sent.sender.name },
  }))
}

fn themes_of(tags: [(Id, Line)]) -> Themes {
  var made = Themes()
  for name in ["One", "Two", "Three"] {
    _ = made.make(name) catch _ { panic("it's a good name") }
  }

  for (id, line) in tags { made.tag(id, line.text) }
  made
}

// The rest is a slow model, written from README.md's rules and not from the code.
fn letters_of(post: [Sent], row: Int, voice: Voice) -> List<Sent> {
  own = post[row]
  match voice {
    :submissions => [own]
    :people => post.filter(sent => sent.sender == own.sender)
    :texts => post.filter(sent => {
      sent.is_for == own.is_for
        and sent.lines.map(it => Text(it.words)) == own.lines.map(it => Text(it.words))
    })
  }
}

fn is_in_bar(letters: [Sent], tags: [(Id, Line)], bar: Int) -> Bool {
  raised = tags.filter(tag => letters.any(sent => sent.lines.any(line => line.kind == tag.1.kind)))
  if bar == no_theme { raised.is_empty() } else { raised.any(tag => tag.0 == bar) }
}

fn split_of(post: [Sent], rows: [Int]) -> Split {
  Split {
    support: rows.count(row => post[row].is_for),
    oppose: rows.count(row => not post[row].is_for),
  }
}

test "the Themes chart and its filter agree with a plain count" (
  post: Post,
  tags: List<(Id, Line)>,
  chosen: List<Bar>,
  only_day: Day?,
) {
  plain = study_of(post)
  study = apply(plain, themes_of(tags))
  periods: List<Int> = if only_day is some(day) { [day - 1] } else { [] }
  others = Filters { periods }
  filters = Filters { periods, themes: chosen.map(it => Int(it)) }
  for voice in Voice.all {
    heard = counting.rows(plain, others).filter(row => plain.entries[row].is_counted(voice))
    expect tally.theme_bars(study.entries, voice, filters, [1, 2, 3, no_theme])
      == [1, 2, 3, no_theme].map(bar => {
        split_of(post, heard.filter(row => is_in_bar(letters_of(post, row, voice), tags, bar)))
      })

    kept = heard.filter(row => {
      chosen.is_empty() or chosen.any(bar => is_in_bar(letters_of(post, row, voice), tags, bar))
    })

    expect tally.split(study.entries, voice, filters) == split_of(post, kept)
    expect counting.bars(study, voice, filters, :stance)[Int(Stance.oppose)].total()
      == split_of(post, kept).oppose
    if voice == :submissions { expect counting.rows(study, filters) == kept }
    expect counting.bars(study, voice, others, :group)
      == counting.bars(plain, voice, others, :group)
  }
}

test "a person's and a text's themes come from all of their letters, and none from a signature" {
  post: List<Sent> = [
    Sent { sender: :ann, day: 1, is_for: true, lines: [:bus] },
    Sent { sender: :ann, day: 2, is_for: true, lines: [:trees] },
    Sent { sender: :bo, day: 2, is_for: true, lines: [:comma] },
    Sent { sender: :cy, day: 2, is_for: false, lines: [:name, :shouted, :bus] },
  ]
  study = apply(study_of(post), themes_of([(1, :bus), (2, :comma), (3, :name)]))
  expect study.entries.map(entry => copy entry.themes) == [
    Raised { own: [1], person: [1], text: [1, 2] },
    Raised { own: [], person: [1], text: [] },
    Raised { own: [2], person: [2], text: [1, 2] },
    Raised { own: [3, 1], person: [3, 1], text: [3, 1] },
  ]
}

test "a tagged sentence that no letter has is counted once, however many themes it has" {
  study = study_of([Sent { sender: :ann, day: 1, is_for: true, lines: [:bus, :shouted] }])
  expect absent(study, themes_of([(1, :bus), (2, :bus), (1, :trees), (2, :trees), (3, :name)])) == 2
}
