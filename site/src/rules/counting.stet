// Counts a study's voices and finds its rows, under the filters. The arithmetic is in tally.stet.
import ./study { Study }
import ./submission { Stance }
import ./tally { Dimension, Filters, Split }
import ./voices { Voice }

pub fn bars(study: Study, voice: Voice, filters: Filters, dimension: Dimension) -> List<Split> {
  // Each bar is what the page would count if just that bar were chosen.
  claim result.size == study.bins(dimension)
  claim every bin, bar in result {
    every stance: Stance {
      bar.of(stance)
        == tally.split(study.entries, voice, filters.choosing(dimension, [bin])).of(stance)
    }
  }

  tally.bars(study.entries, voice, filters, dimension, study.bins(dimension))
}

// Returns how many submissions are in each bin of the chart of groups.
pub fn sizes(study: Study) -> List<Int> {
  bars(study, :submissions, Filters {}, :group).map(bar => bar.total())
}

// Campaigns keep their numbers when letters are moved, so this isn't always the first.
pub fn largest_campaign(study: Study) -> Size? {
  by_bin = sizes(study)
  List.filled_by(study.campaigns.size, at => Size(at)).min_by(at => (-by_bin[tally.bin_of(at)], at))
}

// Returns the rows that pass the filters by their own themes, whether or not they're counted as a
// voice.
pub fn rows(study: Study, filters: Filters) -> List<Int> {
  claim every row in result {
    0 <= row < study.entries.size and filters.admits(study.entries[row], :submissions)
  }

  claim every row in 0..study.entries.size {
    if filters.admits(study.entries[row], :submissions) { result.has(row) }
  }

  claim every at in 1..result.size { result[at - 1] < result[at] }

  var passing = List<Int>()
  for row, entry in study.entries {
    if filters.admits(entry, :submissions) { passing.push(row) }
  }

  passing
}
