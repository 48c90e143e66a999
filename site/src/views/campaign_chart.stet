// The chart of campaigns, in which every submission is a dot. Pressing a disc selects its campaign.
import ../dashboard
import ../rules/counting
import ../rules/tally { Split, bin_of }
import ./discs
import ./names

const campaigns_at_first = 7

// The largest disc has this radius in pixels, unless that would make its dots huge.
const largest_radius = 84.0
const largest_scale = 9.0

pub view CampaignChart() {
  var shows_all = false
  live bars = counting.bars(dashboard.study, dashboard.voice, dashboard.filters, :group)
  live sizes = counting.sizes(dashboard.study)
  live scale = min(largest_radius / discs.radius(@sizes.max() else 0), largest_scale)
  live campaigns = dashboard.study.campaigns.size

  // After moves, a campaign that's further on can be larger than one of the first.
  live size_to_beat =
    List.filled_by(min(campaigns_at_first, @campaigns), at => @sizes[bin_of(at)]).min() else 0

  <section class="panel" data-chart="group">
    <header>
      <h2>"{@campaigns.with_noun("campaign", "campaigns")}, and those who wrote alone"</h2>
      <Legend/>
    </header>
    <div class="discs">
      for at in 0..@campaigns {
        bin = bin_of(at)
        is_large = at < campaigns_at_first or @sizes[bin] > @size_to_beat
        if is_large or @shows_all or dashboard.filters.groups.has(bin) {
          <Disc campaign={at} split={@bars[bin]} scale={@scale}/>
        }
      }
      <Disc campaign={none} split={@bars[bin_of(none)]} scale={@scale}/>
    </div>
    if @campaigns > campaigns_at_first {
      <button class="link" on.click={@shows_all = not @shows_all}>
        if @shows_all {
          "Show only the largest"
        } else {
          "Show all {@campaigns.with_commas()} campaigns"
        }
      </button>
    }
  </section>
}

view Legend() {
  <ul class="legend" aria-label="Each dot is a submission">
    <li><i class="counted"></i>"A submission that counts"</li>
    if dashboard.voice != :submissions { <li><i class="folded"></i>"Counted with another"</li> }
    <li><i class="counted own"></i>"A form letter with words of its own"</li>
  </ul>
}

view Disc(campaign: Size?, split: Split, scale: F64) {
  live bin = bin_of(campaign)

  <button
    class="plain disc"
    class.faded={not dashboard.filters.allows(:group, @bin)}
    aria-label={names.group_name(campaign)}
    aria-description={names.describe(split, dashboard.voice)}
    aria-pressed={dashboard.filters.groups.has(@bin)}
    data-tip={names.describe(split, dashboard.voice)}
    on.click={dashboard.toggle_only(:group, @bin)}
  >
    <Dots campaign={campaign} scale={scale}/>
    <span class="caption">
      <b class="count">{split.total().with_commas()}</b>
      <small>{names.group_name(campaign)}</small>
    </span>
    <span class="headline">{names.group_headline(dashboard.study, campaign)}</span>
  </button>
}

view Dots(campaign: Size?, scale: F64) {
  live dots = discs.place(dashboard.study, campaign)
  live others = dashboard.filters.choosing(:group, [])
  live shown = discs.passing(dashboard.study, @dots, dashboard.voice, @others)
  live personal = @shown.filter(dot => dashboard.study.letters[dot.row].has_own_words())
  live layers = discs.layers(dashboard.study, @shown)
  live radius = discs.radius(@dots.size)

  <svg
    viewBox="{-@radius} {-@radius} {2.0 * @radius} {2.0 * @radius}"
    style.--size={2.0 * @radius * scale}
    aria-hidden="true"
  >
    <circle r={@radius - 0.2}/>
    if campaign is not none { <path class="own" d={discs.path(@personal)}/> }
    for layer in @layers key layer.kind {
      <path
        class={if layer.kind.is_counted(dashboard.voice) { "counted" } else { "folded" }}
        data-stance={layer.kind.stance.name}
        d={layer.path}
      />
    }
  </svg>
}
