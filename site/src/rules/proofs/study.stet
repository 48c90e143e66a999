part of study

proof fn same_members(entries: [Entry], others: [Entry], campaign: Int) {
  require entries.size == others.size
  require every row, entry in entries {
    (entry.campaign == campaign) == (others[row].campaign == campaign)
  }

  claim members(entries, campaign) == members(others, campaign)
}

proof fn places_still_hold(listed: Concordance, before: [Letter], now: [Letter]) {
  require listed.is_of(before), now.size == before.size
  require every row, letter in now {
    passages.have_same_sentences(letter.passages, before[row].passages)
  }

  claim listed.is_of(now)
}
