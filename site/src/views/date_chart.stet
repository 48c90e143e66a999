// The chart of dates. Pressing a column chooses it, and the slider under them chooses a range.
import browser
import widgets/range_slider { Range }
import ../dashboard
import ../rules/counting
import ../rules/tally { Split }
import ./names
import ./stance_bar { Bar }

pub view DateChart() {
  live calendar = dashboard.study.calendar
  live bars = counting.bars(dashboard.study, dashboard.voice, dashboard.filters, :period)
  live sent = counting.bars(dashboard.study, :submissions, dashboard.filters, :period)
  live tallest = stance_bar.longest(@bars[..@calendar.periods], @sent[..@calendar.periods])
  live per = if @calendar.days_each == 1 {
    " a day"
  } else {
    " every {@calendar.days_each.with_commas()} days"
  }

  <section class="panel" data-chart="period">
    <header><h2>"Date"</h2><small>{names.unit(dashboard.voice, per: @per)}</small></header>
    if @calendar.periods > 0 {
      <div class="plot">
        <small class="top">{@tallest.with_commas()}</small>
        for period in 0..@calendar.periods {
          <Column
            period={period}
            split={@bars[period]}
            sent={@sent[period].total()}
            tallest={@tallest}
          />
        }
      </div>
      <PeriodSlider periods={@calendar.periods}/>
      <div class="axis">
        <small>{names.day(@calendar.start_of(0))}</small>
        <small>{names.day(@calendar.end_of(@calendar.periods - 1))}</small>
      </div>
    }
    for period in [@calendar.other_dates(), @calendar.undated()] {
      <OutsideColumns period={period} split={@bars[period]}/>
    }
  </section>
}

// "Other dates" or "No date", which shows if the file has any, whatever the filters leave.
view OutsideColumns(period: Int, split: Split) {
  live has_any = dashboard.study.entries.any(entry => entry.period == period)

  if @has_any {
    <button
      class="small outside"
      aria-pressed={dashboard.filters.periods.has(period)}
      on.click={dashboard.toggle_only(:period, period)}
    >
      "{names.periods_name(dashboard.study.calendar, [period])}: {split.total().with_commas()}"
    </button>
  }
}

// The Tab key skips the columns, since there are dozens and the slider does all that they do.
view Column(period: Int, split: Split, sent: Int, tallest: Int) {
  live dates = names.periods_name(dashboard.study.calendar, [period])

  <button
    class="plain column"
    class.faded={not dashboard.filters.allows(:period, period)}
    tabindex="-1"
    aria-label={@dates}
    aria-description={names.describe(split, dashboard.voice)}
    aria-pressed={dashboard.filters.periods.has(period)}
    data-tip="{@dates} · {names.describe(split, dashboard.voice)}"
    on.click={dashboard.toggle_only(:period, period)}
  >
    <Bar split={split} submissions={sent} longest={tallest}/>
  </button>
}

// The thumbs stand between columns, so the range leaves out the column after the higher one.
view PeriodSlider(periods: Int) {
  var thumbs = Range { low: 0, high: periods }
  var inputs: List<HTMLInputElement> = []
  live dated = dashboard.filters.periods.filter(period => period < periods)
  live first = @dated.min() else 0
  live last = @dated.max() else periods - 1
  live first_day = names.day(dashboard.study.calendar.start_of(@first))
  live last_day = names.day(dashboard.study.calendar.end_of(@last))

  task follow_filter {
    restart on dashboard.filters.periods

    @thumbs = Range { low: @first, high: @last + 1 }
  }

  // The widget has no way to give a thumb's value in words, so that's set on its two inputs.
  task announce_days {
    restart on @inputs, @first_day, @last_day

    [from, until] = @inputs else return
    from.aria_value_text = @first_day
    until.aria_value_text = @last_day
  }

  fn apply() {
    // Thumbs that meet would choose nothing, so they're kept a column apart.
    if @thumbs.low == @thumbs.high {
      was_low = dashboard.filters.periods.min() else 0
      low = (if @thumbs.low > was_low { @thumbs.low - 1 } else { @thumbs.low }).clamp(
        0,
        periods - 1,
      )
      @thumbs = Range { low, high: low + 1 }
    }

    (low, count) = (@thumbs.low, @thumbs.high - @thumbs.low)
    dashboard.choose(
      :period,
      if count == periods { [] } else { List.filled_by(count, at => low + at) },
    )
  }

  <range_slider.Slider
    aria-label="Dates"
    low_label="From"
    high_label="Until"
    max={periods}
    value={edit @thumbs}
    on.input={apply()}
    on.mount={@inputs = element.query_selector_all("input")}
  />
}
