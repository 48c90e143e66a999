// The numbers behind the charts, and the filters by which the charts narrow one another.
import ./submission { Stance }
import ./themes { no_theme }
import ./voices { Voice }

// Each chart splits the voices along one of these, into bins that are numbered from 0. The Themes
// chart is the exception, since a voice can be in several of its bars.
pub type Dimension = stance | neighborhood | period | group

// All that the charts need to know about a submission.
pub data Entry {
  stance: Stance,
  neighborhood: Int,
  period: Int,
  campaign: Size?,  // This is none for a single voice.
  speaks_for_person: Bool,
  speaks_for_text: Bool,
  themes: Raised = Raised {},
}

// The ids of a submission's own themes, of its sender's, and of its text's.
pub data Raised { own: List<Int> = [], person: List<Int> = [], text: List<Int> = [] }

pub fn Raised.by(self, voice: Voice) -> [Int] {
  match voice {
    :submissions => @own
    :people => @person
    :texts => @text
  }
}

// Whether the voice is in this bar of the Themes chart.
pub fn Entry.has_theme(self, voice: Voice, id: Int) -> Bool {
  if id == no_theme { @themes.by(voice).is_empty() } else { @themes.by(voice).has(id) }
}

pub fn Entry.bin(self, dimension: Dimension) -> Int {
  match dimension {
    :stance => Int(@stance)
    :neighborhood => @neighborhood
    :period => @period
    :group => bin_of(@campaign)
  }
}

// The chart of groups has the single voices in its first bin, and then the campaigns.
pub fn bin_of(campaign: Size?) -> Int {
  if campaign is some(at) { Int(at) + 1 } else { 0 }
}

pub fn campaign_in(bin: Int) -> Size? {
  claim bin_of(result) == bin

  if bin == 0 { none } else { Size(bin - 1) }
}

pub fn Entry.is_counted(self, voice: Voice) -> Bool {
  match voice {
    :submissions => true
    :people => @speaks_for_person
    :texts => @speaks_for_text
  }
}

// The bins that are chosen in each chart. A chart with none chosen lets everything through.
pub data Filters {
  stances: List<Int> = [],
  neighborhoods: List<Int> = [],
  periods: List<Int> = [],
  groups: List<Int> = [],
  themes: List<Int> = [],
}

// Returns the filters that leave just one campaign, or for none, just the single voices.
pub fn Filters.only(campaign: Size?) -> Filters { Filters { groups: [bin_of(campaign)] } }

pub fn Filters.chosen(self, dimension: Dimension) -> [Int] {
  match dimension {
    :stance => @stances
    :neighborhood => @neighborhoods
    :period => @periods
    :group => @groups
  }
}

pub fn Filters.choosing(self, dimension: Dimension, bins: [Int]) -> Filters {
  claim every other: Dimension {
    result.chosen(other) == if other == dimension { bins } else { @chosen(other) }
  }

  claim result.themes == @themes

  match dimension {
    :stance => Filters { ..self, stances: bins }
    :neighborhood => Filters { ..self, neighborhoods: bins }
    :period => Filters { ..self, periods: bins }
    :group => Filters { ..self, groups: bins }
  }
}

pub fn Filters.allows(self, dimension: Dimension, bin: Int) -> Bool {
  @chosen(dimension).is_empty() or @chosen(dimension).has(bin)
}

// `voice` says whose themes to go by: the submission's own, its sender's or its text's.
pub fn Filters.admits(self, entry: Entry, voice: Voice) -> Bool {
  spec has_a_chosen_theme = any id in @themes { entry.has_theme(voice, id) }
  spec is_in_chosen_bins = every dimension: Dimension { @allows(dimension, entry.bin(dimension)) }
  claim result == (is_in_chosen_bins and (@themes.is_empty() or has_a_chosen_theme))

  @allows(:stance, Int(entry.stance))
    and @allows(:neighborhood, entry.neighborhood)
    and @allows(:period, entry.period)
    and @allows(:group, bin_of(entry.campaign))
    and (@themes.is_empty() or @themes.any(id => entry.has_theme(voice, id)))
}

// How many voices take each stance.
pub data Split { support: Int = 0, mixed: Int = 0, unstated: Int = 0, oppose: Int = 0 }

pub fn Split.total(self) -> Int { @support + @mixed + @unstated + @oppose }

pub fn Split.of(self, stance: Stance) -> Int {
  match stance {
    :support => @support
    :mixed => @mixed
    :unstated => @unstated
    :oppose => @oppose
  }
}

fn Split.add(edit self, stance: Stance) {
  match stance {
    :support => @support += 1
    :mixed => @mixed += 1
    :unstated => @unstated += 1
    :oppose => @oppose += 1
  }
}

// Counts the voices that pass the filters.
pub fn split(entries: [Entry], voice: Voice, filters: Filters) -> Split {
  claim every stance: Stance {
    result.of(stance) == entries.count(it => is_heard(it, voice, filters) and it.stance == stance)
  }

  claim result.total() == entries.count(it => is_heard(it, voice, filters))

  var counted = Split {}
  for entry in entries {
    if is_heard(entry, voice, filters) { counted.add(entry.stance) }
  }

  counted
}

fn is_heard(entry: Entry, voice: Voice, filters: Filters) -> Bool {
  entry.is_counted(voice) and filters.admits(entry, voice)
}

// Returns a chart's bars. A chart ignores its own filter, so that the bars that aren't chosen stay
// there to compare with.
pub fn bars(
  entries: [Entry],
  voice: Voice,
  filters: Filters,
  dimension: Dimension,
  bins: Size,
) -> List<Split> {
  require every entry in entries { 0 <= entry.bin(dimension) < bins }
  claim result.size == bins

  // Each part of a bar is the number of voices that you'd get by choosing just that bar.
  claim every bin in 0..bins {
    every stance: Stance {
      result[bin].of(stance) == entries.count(it => {
        is_heard(it, voice, filters.choosing(dimension, [bin])) and it.stance == stance
      })
    }
  }

  // No voice is missing from the chart, or is in it twice.
  claim result.sum(bar => bar.total())
    == entries.count(it => is_heard(it, voice, filters.choosing(dimension, [])))

  others = filters.choosing(dimension, [])
  var counted = List.filled(bins, Split {})
  for at, entry in entries {
    invariant every bin in 0..bins {
      every stance: Stance {
        counted[bin].of(stance) == entries[..at].count(it => {
          is_heard(it, voice, filters.choosing(dimension, [bin])) and it.stance == stance
        })
      }
    }

    prove every bin in 0..bins {
      is_heard(entry, voice, filters.choosing(dimension, [bin]))
        == (is_heard(entry, voice, others) and entry.bin(dimension) == bin)
    } by {
      choosing_narrows(entry, voice, filters, dimension, bin)
    }

    if is_heard(entry, voice, others) { counted[entry.bin(dimension)].add(entry.stance) }
  }

  counted
}

// Returns the Themes chart's bars for these ids. It too ignores its own filter.
pub fn theme_bars(entries: [Entry], voice: Voice, filters: Filters, ids: [Int]) -> List<Split> {
  // Each part of a bar is the number of voices that you'd get by choosing just that bar.
  claim result.size == ids.size
  claim every at, id in ids {
    every stance: Stance {
      result[at].of(stance) == entries.count(it => {
        is_heard(it, voice, Filters { ..filters, themes: [id] }) and it.stance == stance
      })
    }
  }

  others = Filters { ..filters, themes: [] }
  ids.map(id => theme_bar(entries, voice, others, id))
}

fn theme_bar(entries: [Entry], voice: Voice, others: Filters, id: Int) -> Split {
  var counted = Split {}
  for entry in entries {
    if entry.has_theme(voice, id) and is_heard(entry, voice, others) { counted.add(entry.stance) }
  }

  counted
}

// The claims above go by `is_heard`. This says that it leaves nobody out if nothing is chosen.
pub proof fn everyone_is_heard(entry: Entry) {
  claim is_heard(entry, :submissions, Filters {})
  claim is_heard(entry, :people, Filters {}) == entry.speaks_for_person
  claim is_heard(entry, :texts, Filters {}) == entry.speaks_for_text
}

// Choosing a bar leaves just those of the voices that are in it.
pub proof fn choosing_narrows(
  entry: Entry,
  voice: Voice,
  filters: Filters,
  dimension: Dimension,
  bin: Int,
) {
  claim is_heard(entry, voice, filters.choosing(dimension, [bin]))
    == (is_heard(entry, voice, filters.choosing(dimension, [])) and entry.bin(dimension) == bin)
}

// Choosing a theme leaves just those of the voices that have it, and "No theme" those with none.
pub proof fn choosing_a_theme_narrows(entry: Entry, voice: Voice, filters: Filters, id: Int) {
  spec ids = entry.themes.by(voice)
  claim is_heard(entry, voice, Filters { ..filters, themes: [id] })
    == (is_heard(entry, voice, Filters { ..filters, themes: [] })
      and if id == no_theme { ids.is_empty() } else { ids.has(id) })
}

// Until a theme is chosen, a voice's themes make no difference to where it's counted or listed.
pub proof fn themes_wait_to_be_chosen(
  entry: Entry,
  raised: Raised,
  voice: Voice,
  filters: Filters,
) {
  require filters.themes.is_empty()
  claim is_heard(Entry { ..entry, themes: raised }, voice, filters)
    == is_heard(entry, voice, filters)
}

// Until a group is chosen, it makes no difference to a count which group anyone is in.
pub proof fn groups_wait_to_be_chosen(
  entries: [Entry],
  others: [Entry],
  voice: Voice,
  filters: Filters,
) {
  require filters.groups.is_empty(), entries.size == others.size
  require every row, entry in entries {
    entry == Entry { ..others[row], campaign: entry.campaign, themes: entry.themes }
  }

  require every row, entry in entries {
    every id: Int {
      entry.themes.by(voice).has(id) == others[row].themes.by(voice).has(id)
    }
  }

  claim split(entries, voice, filters) == split(others, voice, filters)

  prove every row, entry in entries {
    is_heard(entry, voice, filters) == is_heard(others[row], voice, filters)
  }
}

// Writes a share as a whole percentage, which is only 0% or 100% if that's exact.
pub fn percent(part: Int, whole: Int) -> Text {
  if part == 0 { return "0%" }
  rounded = (200 * part + whole) / (2 * whole)
  if rounded == 0 { "<1%" } else if rounded == 100 and part < whole { ">99%" } else { "{rounded}%" }
}
