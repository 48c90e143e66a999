part of matching

spec fn is_sound(proposal: Proposal, sent: [Submission]) -> Bool {
  is_whole(proposal.rows, proposal.stance, sent) and has_three_senders(sent, proposal.rows)
}

// Whether these rows have this stance, and leave out no other row of the same distinct text.
spec fn is_whole(rows: [Int], stance: Stance, sent: [Submission]) -> Bool {
  every row in rows {
    0 <= row < sent.size and sent[row].stance == stance and every other in 0..sent.size {
      if sent[other].stance == stance and sent[other].distinct_text() == sent[row].distinct_text() {
        rows.has(other)
      }
    }
  }
}

spec fn are_apart(proposals: [Proposal]) -> Bool {
  every a, first in proposals {
    every b, second in proposals { a == b or have_no_overlap(first.rows, second.rows) }
  }
}

spec fn have_no_overlap(these: [Int], those: [Int]) -> Bool {
  every item in these { not those.has(item) }
}

spec fn has_enough_senders(variants: [Variant], followers: [Int]) -> Bool {
  any senders: Set<Person> {
    senders.size >= 3 and every person in senders { has_sent_one(person, variants, followers) }
  }
}

spec fn are_disjoint(lists: [List<Int>]) -> Bool {
  every a, first in lists {
    every b, second in lists { a == b or have_no_overlap(first, second) }
  }
}

// Whether each list has lost nothing, and gained only numbers from 0 up to `end`.
spec fn have_grown(before: [List<Int>], after: [List<Int>], end: Int) -> Bool {
  before.size == after.size and every at, list in after {
    (every item in before[at] { list.has(item) })
      and every item in list { before[at].has(item) or 0 <= item < end }
  }
}

proof fn followers_are_senders(
  sent: [Submission],
  variants: [Variant],
  followers: [Int],
  rows: [Int],
) {
  require has_enough_senders(variants, followers)
  require every variant in variants { are_among_senders(variant.senders, sent, variant.rows) }
  require every at in followers {
    0 <= at < variants.size and every row in variants[at].rows { rows.has(row) }
  }

  claim has_three_senders(sent, rows)
}

// What's true of the proposals is true of a Grouping that gave each just the rows that it asked
// for.
proof fn granting_keeps_rules(grouping: Grouping, proposals: [Proposal]) {
  require proposals.size == grouping.stances.size
  require every proposal in proposals { is_sound(proposal, grouping.submissions) }
  require every campaign, proposal in proposals {
    every row in proposal.rows { grouping.campaign_of[row] == campaign }
  }

  claim every campaign in 0..proposals.size {
    has_three_senders(grouping.submissions, grouping.rows_in(campaign))
  }

  prove every campaign, proposal in proposals {
    has_three_senders(grouping.submissions, grouping.rows_in(campaign))
  } by {
    prove every row in proposal.rows {
      range_list(0, grouping.submissions.size)[row] == row and grouping.rows_in(campaign).has(row)
    }

    three_among_more(grouping.submissions, proposal.rows, grouping.rows_in(campaign))
  }
}

proof fn three_among_more(sent: [Submission], rows: [Int], more: [Int]) {
  require has_three_senders(sent, rows), every row in rows { more.has(row) }
  claim has_three_senders(sent, more)
}
