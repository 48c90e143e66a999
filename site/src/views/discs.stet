// Lays out a group as a disc, with a dot for each submission. Dots are about 1.7 units apart.
import ../rules/counting
import ../rules/study { Study }
import ../rules/tally { Entry, Filters, Raised }
import ../rules/voices { Voice }

// Turning by this angle from one dot to the next packs them as evenly as a sunflower's seeds.
const golden_angle = 2.399963229728653

pub data Dot { row: Int, x: F64, y: F64 }

// Dots that look alike under every way of counting are drawn as one path, which keeps thousands of
// them cheap, and lets the style sheet animate the switch.
pub data Layer { kind: Entry, path: Text }

pub fn radius(dots: Int) -> F64 { F64(dots).sqrt() + 1.5 }

// A campaign has its distinct texts in the middle and its repeats round the edge, so it shrinks as
// the counting gets stricter. The single voices are in a wedge for each stance.
pub fn place(study: Study, campaign: Size?) -> List<Dot> {
  var rows = counting.rows(study, Filters.only(campaign))
  var spots = List.filled_by(rows.size, at => spot(at))
  rows.sort_by(row => depth(study, row))
  if campaign is none { spots.sort_by(((x, y)) => x.atan2(y)) }
  List.filled_by(rows.size, at => Dot { row: rows[at], x: spots[at].0, y: spots[at].1 })
}

fn depth(study: Study, row: Int) -> (Int, Bool, Bool, Bool) {
  entry = study.entries[row]
  is_plain = not study.letters[row].has_own_words()
  (Int(entry.stance), not entry.speaks_for_text, is_plain, not entry.speaks_for_person)
}

fn spot(at: Int) -> (F64, F64) {
  distance = (F64(at) + 0.4).sqrt()
  angle = F64(at) * golden_angle
  (distance * angle.cos(), distance * angle.sin())
}

// A dot that counts goes by its voice's themes, as the figure under the disc does. One that's
// counted with another goes by its own, as the gray bars do.
pub fn passing(study: Study, dots: [Dot], voice: Voice, filters: Filters) -> List<Dot> {
  dots.filter(dot => {
    entry = study.entries[dot.row]
    filters.admits(entry, if entry.is_counted(voice) { voice } else { :submissions })
  })
}

pub fn layers(study: Study, dots: [Dot]) -> List<Layer> {
  by_kind = dots.group_by(dot => Entry {
    ..study.entries[dot.row],
    neighborhood: 0,
    period: 0,
    themes: Raised {},
  })

  by_kind.map((kind, alike) => Layer { kind, path: path(alike) })
}

// A line with no length and round ends is a dot.
pub fn path(dots: [Dot]) -> Text {
  dots.map(dot => "M{dot.x.to_fixed(1)} {dot.y.to_fixed(1)}h0").join("")
}
