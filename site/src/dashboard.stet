// What the page knows: the consultation, what counts as a voice, and what's been chosen.
import ./codebook
import ./rules/moves
import ./rules/study { Study }
import ./rules/tagging
import ./rules/tally { Dimension, Filters }
import ./rules/voices { Voice }

var untagged = Study([])
pub live study = tagging.apply(@untagged, codebook.themes)
pub var voice = Voice.submissions
pub var filters = Filters {}

// The row of the submission that's being read in full.
pub var open_row: Int? = none

// The numbers of bins and rows would mean something else in another consultation.
pub fn show(take next: Study) {
  @untagged = next
  @filters = Filters {}
  @open_row = none
}

pub fn open_letter(row: Int) { @open_row = row }

pub fn close_letter() { @open_row = none }

pub fn move(row: Int, campaign: Size) { @untagged = moves.move(@untagged, row, campaign) }

pub fn put_back(row: Int) { @untagged = moves.put_back(@untagged, row) }

pub fn count_by(chosen: Voice) { @voice = chosen }

pub fn choose(dimension: Dimension, bins: [Int]) { @filters = @filters.choosing(dimension, bins) }

pub fn select(campaign: Size) { choose(:group, [tally.bin_of(campaign)]) }

// Adds a bin to those that are chosen, or takes it out again.
pub fn toggle(dimension: Dimension, bin: Int) {
  choose(dimension, toggled(@filters.chosen(dimension), bin))
}

pub fn toggle_theme(id: Int) { @filters.themes = toggled(@filters.themes, id) }

fn toggled(chosen: [Int], bin: Int) -> List<Int> {
  if chosen.has(bin) { chosen.filter(it => it != bin) } else { chosen.list() + [bin] }
}

pub fn delete_theme(id: Int) {
  @filters.themes.retain(it => it != id)
  codebook.delete(id)
}

pub fn clear_filters() { @filters = Filters {} }

// Makes a bin the only one that's chosen, or clears the chart's filter if it already is.
pub fn toggle_only(dimension: Dimension, bin: Int) {
  choose(dimension, if @filters.chosen(dimension) == [bin] { [] } else { [bin] })
}
