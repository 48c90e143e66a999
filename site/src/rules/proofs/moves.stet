part of moves

// What holds of one move holds of any number, so the rules below do too.
pub proof fn moves_add_up(begun: Study, earlier: Study, now: Study) {
  require differ_only_by_moves(earlier, begun), differ_only_by_moves(now, earlier)
  claim differ_only_by_moves(now, begun)
}

// No move can leave a campaign with fewer than three people.
pub proof fn campaigns_keep_their_senders(
  begun: Study,
  now: Study,
  sent: [Submission],
  campaign: Int,
) {
  require differ_only_by_moves(now, begun), 0 <= campaign < begun.campaigns.size
  require every letter in begun.letters { not letter.is_moved }
  require matching.has_three_senders(sent, members(begun.entries, campaign))
  claim matching.has_three_senders(sent, members(now.entries, campaign))

  prove every row in members(begun.entries, campaign) { members(now.entries, campaign).has(row) }
}

// Putting back every moved letter, in any order, gives the study that there was at first.
pub proof fn putting_all_back_undoes_them(begun: Study, now: Study) {
  require differ_only_by_moves(now, begun)
  require every letter in begun.letters { not letter.is_moved }
  require every letter in now.letters { not letter.is_moved }
  claim identical(now, begun)
}

// Unless a campaign or the single voices are chosen, moves change no count in the switch or in
// another chart, each of whose bars is such a count.
pub proof fn other_figures_stay(
  begun: Study,
  now: Study,
  themes: Themes,
  voice: Voice,
  filters: Filters,
) {
  require differ_only_by_moves(now, begun), filters.groups.is_empty()
  require tagging.apply(begun, themes) returns _, tagging.apply(now, themes) returns _

  spec before = tagging.apply(begun, themes).entries
  spec after = tagging.apply(now, themes).entries
  claim tally.split(after, voice, filters) == tally.split(before, voice, filters)

  tagging.moves_change_no_themes(begun, now, themes, voice)
  tally.groups_wait_to_be_chosen(after, before, voice, filters)
}

proof fn places_still_hold(listed: Concordance, before: [Letter], now: [Letter]) {
  require listed.is_of(before), now.size == before.size
  require every row, letter in now {
    passages.have_same_sentences(letter.passages, before[row].passages)
  }

  claim listed.is_of(now)
}
