// Says what's being counted, and stays in view with a button to take off each filter.
import icons { Icon }
import ../codebook
import ../dashboard
import ../rules/submission { Stance }
import ../rules/tally { Filters }
import ../rules/voices { Voice }
import ./names

pub view FilterBar() {
  live shown = tally.split(dashboard.study.entries, dashboard.voice, dashboard.filters).total()
  live all = tally.split(dashboard.study.entries, dashboard.voice, Filters {}).total()

  <div class="filter-bar" tabindex="-1">
    if dashboard.filters == Filters {} {
      <p role="status">"Counting " <b>"all {names.counted(@all, dashboard.voice)}"</b></p>
      <p class="muted">"Press any part of a chart to filter the others."</p>
    } else {
      <p role="status">
        "Counting " <b>"{@shown.with_commas()} of {names.counted(@all, dashboard.voice)}"</b>
      </p>
      for bin in dashboard.filters.groups {
        <Chip
          label={names.group_name(tally.campaign_in(bin))}
          on.remove={dashboard.toggle(:group, bin)}
        />
      }
      for bin in dashboard.filters.stances {
        <Chip label={Stance.all[bin].label} on.remove={dashboard.toggle(:stance, bin)}/>
      }
      for bin in dashboard.filters.neighborhoods {
        <Chip
          label={dashboard.study.neighborhoods[bin]}
          on.remove={dashboard.toggle(:neighborhood, bin)}
        />
      }
      if not dashboard.filters.periods.is_empty() {
        <Chip
          label={names.periods_name(dashboard.study.calendar, dashboard.filters.periods)}
          on.remove={dashboard.choose(:period, [])}
        />
      }
      for id in dashboard.filters.themes {
        <Chip label={codebook.themes.name_of(id)} on.remove={dashboard.toggle_theme(id)}/>
      }
      <button class="link" on.click={dashboard.clear_filters()}>"Clear filters"</button>
    }
    // The big switch scrolls out of view, so this one stays beside the charts further down.
    <select aria-label="Count by" value={dashboard.voice} on.change={dashboard.count_by(value)}>
      for voice in Voice.all { <option value={voice.name}>"By {voice.many}"</option> }
    </select>
  </div>
}

view Chip(label: Str, on.remove) {
  <button class="small filter" aria-label="Remove filter: {label}" on.click={on.remove()}>
    {label}
    <Icon name={icons.x}/>
  </button>
}
