// The bar that the charts and the switch are drawn with.
import ../rules/submission { Stance }
import ../rules/tally { Split }

// Returns a length as a percentage of its chart's, to two decimal places.
fn length(count: Int, longest: Int) -> F64 { F64(count * 10_000 / max(longest, 1)) / 100.0 }

// Returns the length that fills a chart. A person has the themes of letters that are charted
// elsewhere, so where themes count, a bar can have more voices than submissions.
pub fn longest(bars: [Split], sent: [Split]) -> Int {
  (bars.list() + sent).map(bar => bar.total()).max() else 0
}

// A bar with a part for each stance, which would fill its box at `longest`. The pale bar behind it
// is the number of submissions, so that it shows how many have been folded into other voices.
pub view Bar(split: Split, submissions: Int, longest: Int) {
  <span class="bar" aria-hidden="true" style.--ghost="{length(submissions, longest)}%">
    for stance in Stance.all {
      <span data-stance={stance.name} style.--length="{length(split.of(stance), longest)}%"></span>
    }
  </span>
}
