// The charts of stance and neighborhood. Pressing a bar filters the other charts by it.
import ../dashboard
import ../rules/counting
import ../rules/submission { Stance }
import ../rules/tally { Dimension, Split }
import ./names
import ./stance_bar { Bar }

const rows_at_first = 8

pub view StanceChart() {
  <BarChart title="Stance" dimension={:stance} labels={Stance.all.map(it => Text(it.label))}/>
}

pub view NeighborhoodChart() {
  <BarChart title="Neighborhood" dimension={:neighborhood} labels={dashboard.study.neighborhoods}/>
}

view BarChart(title: Str, dimension: Dimension, labels: [Text]) {
  var shows_all = false
  live bars = counting.bars(dashboard.study, dashboard.voice, dashboard.filters, dimension)
  live sent = counting.bars(dashboard.study, :submissions, dashboard.filters, dimension)
  live longest = stance_bar.longest(@bars, @sent)
  live total = @bars.sum(bar => bar.total())

  <section class="panel" data-chart={dimension.name}>
    <header><h2>{title}</h2><small>{names.unit(dashboard.voice)}</small></header>
    for bin, bar in @bars key bin {
      is_chosen = dashboard.filters.chosen(dimension).has(bin)
      if bin >= rows_at_first and not @shows_all and not is_chosen { continue }
      <BarRow
        label={labels[bin]}
        split={bar}
        submissions={@sent[bin].total()}
        longest={@longest}
        total={@total}
        is_chosen={is_chosen}
        is_faded={not dashboard.filters.allows(dimension, bin)}
        on.press={dashboard.toggle(dimension, bin)}
      />
    }
    if labels.size > rows_at_first {
      <button class="link" on.click={@shows_all = not @shows_all}>
        if @shows_all { "Show fewer" } else { "Show all {labels.size.with_commas()}" }
      </button>
    }
  </section>
}

// The percentage is of `total`.
pub view BarRow(
  label: Str,
  split: Split,
  submissions: Int,
  longest: Int,
  total: Int,
  is_chosen: Bool,
  is_faded: Bool,
  on.press,
) {
  <button
    class="plain bar-row"
    class.faded={is_faded}
    aria-pressed={is_chosen}
    data-tip={names.describe(split, dashboard.voice)}
    on.click={on.press()}
  >
    <span class="label">{label}</span>
    <Bar split={split} submissions={submissions} longest={longest}/>
    <b class="count">{split.total().with_commas()}</b>
    <small class="share">{tally.percent(split.total(), total)}</small>
  </button>
}
