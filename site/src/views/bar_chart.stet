// The charts of stance and neighborhood. Pressing a bar filters the other charts by it.
import ../dashboard
import ../rules/submission { Stance }
import ../rules/tally { Dimension }
import ./marks { Bar }

const rows_at_first = 8

pub view StanceChart() {
  <BarChart title="Stance" dimension={:stance} labels={Stance.all.map(it => Text(it.label))}/>
}

pub view NeighborhoodChart() {
  <BarChart title="Neighborhood" dimension={:neighborhood} labels={dashboard.study.neighborhoods}/>
}

view BarChart(title: Str, dimension: Dimension, labels: [Text]) {
  var shows_all = false
  live bars = dashboard.study.bars(dashboard.voice, dashboard.filters, dimension)
  live sent = dashboard.study.bars(:submissions, dashboard.filters, dimension).map(it => it.total())
  live total = @bars.sum(bar => bar.total())

  <section class="panel" data-chart={dimension.name}>
    <header><h2>{title}</h2><small>{marks.unit(dashboard.voice)}</small></header>
    for bin, bar in @bars key bin {
      is_chosen = dashboard.filters.chosen(dimension).has(bin)
      if bin >= rows_at_first and not @shows_all and not is_chosen { continue }
      <button
        class="plain bar-row"
        class.faded={not dashboard.filters.allows(dimension, bin)}
        aria-pressed={is_chosen}
        data-tip={marks.describe(bar, dashboard.voice)}
        on.click={dashboard.toggle(dimension, bin)}
      >
        <span class="label">{labels[bin]}</span>
        <Bar split={bar} submissions={@sent[bin]} longest={@sent.max() else 0}/>
        <b class="count">{bar.total().with_commas()}</b>
        <small class="share">{tally.percent(bar.total(), @total)}</small>
      </button>
    }
    if labels.size > rows_at_first {
      <button class="link" on.click={@shows_all = not @shows_all}>
        if @shows_all { "Show fewer" } else { "Show all {labels.size.with_commas()}" }
      </button>
    }
  </section>
}
