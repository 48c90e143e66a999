// Makes up the responses to a street redesign. They're the same every time, and carry no hint of
// which form letter they came from, so the page has to find that out as it would for a real file.
import random { Rng }
import time { Date }
import ../rules/submission { Stance, Submission }
import ./campaigns { Line, Plan }
import ./remarks

pub const title = "Alder Street redesign"
pub const summary = "Made-up responses to a plan that swaps 84 parking spaces for bike lanes, trees and wider sidewalks."

const opening_day = Date { year: 2026, month: 9, day: 14 }
const days_open = 42

const single_voices: List<(Stance, Int)> = [
  (:support, 390), (:oppose, 190), (:mixed, 110), (:unstated, 25),
]

const local_reach: List<F64> = [4.0, 2.5, 2.0, 2.5, 1.5, 1.0, 0.4]

pub fn submissions() -> List<Submission> {
  var author = Author { rng: random.new(7) }
  for plan in campaigns.plans {
    for _ in 0..plan.senders { author.send_form_letter(plan) }
  }

  for (stance, count) in single_voices {
    for _ in 0..count { author.send_own_letter(stance) }
  }

  author.rng.shuffle(edit author.sent)
  author.sent.sorted_by(submission => submission.seconds() else 0)
}

type Author { rng: Rng, sent: List<Submission> = [] }

fn Author.send_form_letter(edit self, plan: Plan) {
  var letter = @new_sender(plan.stance, plan.reach)
  letter.text = @copy_of(plan)
  if @rng.chance(0.3) { letter.text.add("\n\n{letter.name}") }
  var day = @day_after(@rng.choice(plan.pushes) else 0)
  loop {
    @sent.push(Submission { ..letter, date: opening_day.plus_days(day) })
    if not @rng.chance(plan.repeat) { return }
    day = @day_after(day)
  }
}

fn Author.send_own_letter(edit self, stance: Stance) {
  var letter = @new_sender(stance, local_reach)
  reasons = @rng.sample(remarks.reasons(stance), 2 + @rng.below(2))
  letter.text = ([@pick(remarks.introductions)] + reasons).map(it => @fill(it)).join(" ")
  letter.date = opening_day.plus_days(@rng.below(days_open))
  @sent.push(letter)
}

fn Author.new_sender(edit self, stance: Stance, reach: [F64]) -> Submission {
  Submission {
    name: "{@pick(remarks.first_names)} {@pick(remarks.last_names)}",
    email: "resident{@sent.size}@example.org",
    neighborhood: campaigns.neighborhoods[@rng.weighted(reach) else 0],
    stance,
    text: "",
  }
}

// Most letters come within a day or two of an appeal.
fn Author.day_after(edit self, appeal: Int) -> Int {
  var day = appeal
  while day < days_open - 1 and @rng.chance(0.58) { day += 1 }
  day
}

fn Author.copy_of(edit self, plan: Plan) -> Text {
  if not @rng.chance(plan.personal) { return layout(plan.lines.map(line => copy line.text)) }
  var lines = plan.lines.map(line => @maybe_reword(line))
  if @rng.chance(0.15) { _ = lines.remove(lines.size - 2) }
  if @rng.chance(0.85) {
    lines.insert(lines.size - 1, @fill(@pick(remarks.reasons(plan.stance))))
  }

  if @rng.chance(0.35) { lines.insert(2, @fill(@pick(remarks.introductions))) }
  layout(lines)
}

fn Author.maybe_reword(edit self, line: Line) -> Text {
  if not line.reworded.is_empty() and @rng.chance(0.17) { @fill(line.reworded) } else { line.text }
}

fn layout(lines: [Text]) -> Text {
  lines.map(line => if line.ends_with(",") { "{line}\n\n" } else { "{line} " }).join("").trim()
}

// Makes each of a template's choices.
fn Author.fill(edit self, template: Str) -> Text {
  var text = ""
  for part in template.split('[') {
    (first, rest) = part.cut(']')
    text.add(
      if rest is some(after) {
        @pick(first.split('|').list().map(it => Text(it))) + after
      } else {
        first
      }
    )
  }

  text.replace("<place>", @pick(remarks.places)).replace("<years>", @pick(remarks.years))
}

fn Author.pick(edit self, choices: [Text]) -> Text {
  @rng.choice(choices) else panic("there's always something to choose")
}
