// Finds the letters that began as the same form letter, by the phrases that they share.
//
// The most widely sent letters become patterns, and each letter joins the pattern that it shares
// most with. Letters are compared only with patterns and never with each other, so a chain of small
// edits can't join two campaigns together.
import ./grouping { Grouping, Proposal }
import ./phrase_index { PhraseIndex }
import ./submission { Person, Stance, Submission, Wording }
import ./words

part proofs/matching

// It takes this many different people to make a campaign.
pub const fewest_senders = 3

// All the submissions that have one wording.
data Variant { phrases: Set<Text>, rows: List<Int> = [], senders: Set<Person> = Set() }

// Groups the submissions into campaigns, with the largest first.
pub fn group(take submissions: List<Submission>) -> Grouping {
  claim identical(result.submissions, old submissions)
  claim every campaign in 0..result.stances.size {
    has_three_senders(result.submissions, result.rows_in(campaign))
  }

  // Letters with one wording are all in one campaign, or all stand alone.
  claim every a, first in result.submissions {
    every b, second in result.submissions {
      if first.wording() returns this and second.wording() returns that and this == that {
        result.campaign_of[a] == result.campaign_of[b]
      }
    }
  }

  var proposals = List<Proposal>()
  for done, stance in Stance.all {
    invariant every proposal in proposals {
      is_sound(proposal, submissions) and Int(proposal.stance) < done
    }

    invariant are_apart(proposals)

    proposals.extend(propose(submissions, stance))
  }

  proposals.sort_by(proposal => -proposal.rows.size)
  prove every proposal in proposals { is_sound(proposal, submissions) }
  prove are_apart(proposals)
  grouping = Grouping(submissions, proposals)
  prove every campaign, proposal in proposals {
    every row in proposal.rows { grouping.campaign_of[row] == campaign }
  }

  proof granting_keeps_rules(grouping, proposals)
  grouping
}

// The number is written out, so that the claim doesn't follow a slip in `fewest_senders`.
pub spec fn has_three_senders(sent: [Submission], rows: [Int]) -> Bool {
  any senders: Set<Person> { senders.size >= 3 and are_among_senders(senders, sent, rows) }
}

spec fn are_among_senders(people: Set<Person>, sent: [Submission], rows: [Int]) -> Bool {
  opaque

  every person in people {
    any row in rows {
      sent.get(row) is some(letter) and letter.person(row) == person
    }
  }
}

fn propose(submissions: [Submission], stance: Stance) -> List<Proposal> {
  claim every proposal in result {
    proposal.stance == stance and is_sound(proposal, submissions)
  }

  claim are_apart(result)

  variants = variants_of(submissions, stance)
  campaigns = find_campaigns(variants)
  proposals = campaigns.map(followers => Proposal { stance, rows: rows_of(variants, followers) })
  prove every at, proposal in proposals { has_three_senders(submissions, proposal.rows) } by {
    followers_are_senders(submissions, variants, campaigns[at], proposal.rows)
  }

  proposals
}

fn rows_of(variants: [Variant], followers: [Int]) -> List<Int> {
  claim every row: Int {
    result.has(row)
      == any at in followers { variants.get(at) is some(variant) and variant.rows.has(row) }
  }

  followers.flat_map(at => copy variants[at].rows)
}

fn variants_of(submissions: [Submission], stance: Stance) -> List<Variant> {
  claim every variant in result {
    is_whole(variant.rows, stance, submissions)
      and are_among_senders(variant.senders, submissions, variant.rows)
  }

  claim every a, first in result {
    every b, second in result { a == b or have_no_overlap(first.rows, second.rows) }
  }

  var variants = Map<Wording, Variant>()
  for row, submission in submissions {
    invariant every wording, variant in variants {
      every it in variant.rows {
        0 <= it < row and submissions[it].stance == stance and submissions[it].wording() == wording
      }
    }

    invariant every done in 0..row {
      if submissions[done].stance == stance {
        variants.get(submissions[done].wording()) is some(variant) and variant.rows.has(done)
      }
    }

    invariant every _, variant in variants {
      are_among_senders(variant.senders, submissions, variant.rows)
    }

    if submission.stance != stance { continue }
    wording = submission.wording()
    if not variants.has(wording) {
      variants[wording] = Variant { phrases: words.phrases(wording.key) }
    }

    variants[wording].rows.push(row)
    _ = variants[wording].senders.add(submission.person(row))
  }

  variants.values()
}

// Returns the variants in each campaign.
fn find_campaigns(variants: [Variant]) -> List<List<Int>> {
  claim every followers in result { has_enough_senders(variants, followers) }
  claim every followers in result {
    every at in followers { 0 <= at < variants.size }
  }

  claim are_disjoint(result)

  var following = followers_of(choose_patterns(variants), variants)
  following.sort_by(followers => -senders_of(variants, followers).size)

  // A pattern was a guess from one letter, additions and all. So each campaign now goes by what
  // most of its senders wrote, and the letters that are left over get another chance to match.
  var patterns = PhraseIndex(), campaigns = List<List<Int>>()
  for at, guessed in following {
    invariant are_disjoint(campaigns)
    invariant every campaign in campaigns {
      every later in at..following.size { have_no_overlap(campaign, following[later]) }
    }

    if senders_of(variants, guessed).size < fewest_senders { break }
    usual = usual_phrases(variants, guessed)
    followers = not_taken_by(patterns, variants, guessed, usual)
    if senders_of(variants, followers).size < fewest_senders { continue }
    patterns.add(if followers == guessed { usual } else { usual_phrases(variants, followers) })
    campaigns.push(followers)
  }

  place_strays(edit campaigns, patterns, variants)
  campaigns
}

// If these followers' form letter turns out to be a larger campaign's, that takes all that it can.
fn not_taken_by(
  larger: PhraseIndex,
  variants: [Variant],
  followers: [Int],
  form: Set<Text>,
) -> List<Int> {
  claim every at in result { followers.has(at) }

  if larger.best_match(form) is none { return followers }
  followers.filter(at => larger.best_match(variants[at].phrases) is none)
}

// Returns the phrases that more than half of these variants' senders used.
fn usual_phrases(variants: [Variant], followers: [Int]) -> Set<Text> {
  senders = senders_of(variants, followers).size
  var uses = people_using(variants, followers)
  uses.retain((_, people) => people * 2 > senders)
  Set.of(uses.keys())
}

// Counts the people who used each phrase in these variants, however many each of them sent.
fn people_using(variants: [Variant], among: [Int]) -> Map<Text, Int> {
  var sent_by = Map<Person, List<Int>>()
  for at in among {
    for sender in variants[at].senders { sent_by.get_or_insert(sender, []).push(at) }
  }

  // Those who sent the same variants are counted together, since most of a campaign did. Most
  // sent only one, so the first's phrases aren't gathered into another set.
  var uses = Map<Text, Int>()
  for sent, people in sent_by.values().group_by(sent => copy sent) {
    first = variants[sent[0]].phrases
    others = Set.of(sent[1..].flat_map(at => variants[at].phrases.keys())).difference(first)
    for phrase in first { uses.get_or_insert(phrase, 0) += people.size }
    for phrase in others { uses.get_or_insert(phrase, 0) += people.size }
  }

  uses
}

// Adds each variant that isn't in a campaign to the one that it matches best, if there's any.
fn place_strays(edit campaigns: List<List<Int>>, patterns: PhraseIndex, variants: [Variant]) {
  proved require are_disjoint(campaigns)
  claim are_disjoint(campaigns) and have_grown(old campaigns, campaigns, variants.size)

  placed = Set.of(campaigns.flat_map(followers => copy followers))
  for at, variant in variants {
    invariant are_disjoint(campaigns) and have_grown(old campaigns, campaigns, at)

    if not placed.has(at) and patterns.best_match(variant.phrases) is some(campaign) {
      campaigns[campaign].push(at)
    }
  }
}

fn senders_of(variants: [Variant], followers: [Int]) -> Set<Person> {
  claim every person in result { follows(person, variants, followers) }

  Set.of(followers.flat_map(follower => variants[follower].senders.keys()))
}

fn choose_patterns(variants: [Variant]) -> PhraseIndex {
  uses = people_using(variants, List.filled_by(variants.size, at => at))

  // Where nobody sent a form letter unchanged, the copy with most of its phrases stands in for it.
  ranked = variants.sorted_by(variant => {
    (-variant.senders.size, -variant.phrases.map(phrase => uses[phrase]).sum())
  })

  var letters = PhraseIndex()
  for variant in variants { letters.add(variant.phrases) }

  var patterns = PhraseIndex()
  for variant in ranked {
    if patterns.best_match(variant.phrases) is not none { continue }
    var shared = variant.phrases.filter(phrase => uses[phrase] >= fewest_senders)
    if not phrase_index.is_real_part(shared.size, variant.phrases.size) { continue }

    // As a pattern, two form letters that were pasted together would take the senders of both.
    var senders = variant.senders
    while copy_of_one_part(shared, senders, variants, letters) is some(at) {
      shared.retain_all(variants[at].phrases)
      senders = variants[at].senders
    }

    patterns.add(shared)
  }

  patterns
}

// If a guess is two form letters that its senders pasted together, returns the fullest copy of just
// one of them. That always lacks some of the guess.
fn copy_of_one_part(
  guess: Set<Text>,
  senders: Set<Person>,
  variants: [Variant],
  letters: PhraseIndex,
) -> Int? {
  if senders.size >= fewest_senders { return none }
  kept = letters.borrowers(guess)
  kin = kept.keys()
  followers =
    kin.filter(at => kept[at] * 2 >= guess.size and not senders.has_all(variants[at].senders))

  // One form would be what a typical follower has of the guess. The other would be what a letter
  // that's unlike that has of it.
  typical = try middle_letter(variants, followers.sorted_by(at => kept[at]))
  first = guess.intersection(variants[typical].phrases)
  missing = guess.difference(first)
  if missing.is_empty() { return none }
  unlike = kin.filter(at => not variants[at].has_half_of(first))
  rival = try unlike.max_by(at => variants[at].count_of(missing))
  only_second = missing.intersection(variants[rival].phrases)
  only_first = first.difference(variants[rival].phrases)

  with_first = kin.filter(at => variants[at].has_half_of(only_first))
  with_second = kin.filter(at => variants[at].has_half_of(only_second))
  firsts = with_first.filter(at => not variants[at].has_half_of(only_second))
  seconds = with_second.filter(at => not variants[at].has_half_of(only_first))
  both = with_first.filter(at => variants[at].has_half_of(only_second))

  // They're two if more people sent each alone than sent them together. That matters if both are
  // campaigns, or if one is and the guess would bring the other's senders into it.
  (one, other) = (senders_of(variants, firsts).size, senders_of(variants, seconds).size)
  if min(one, other) <= senders_of(variants, both).size { return none }
  if other < fewest_senders and (one < fewest_senders or not followers.has(rival)) { return none }
  firsts.max_by(at => kept[at])
}

// Returns the variant that's halfway along a list, counting only each person's first.
fn middle_letter(variants: [Variant], ordered: [Int]) -> Int? {
  var by_sender = Map<Person, Int>()
  for at in ordered {
    for sender in variants[at].senders { _ = by_sender.get_or_insert(sender, at) }
  }

  try by_sender.values().get((by_sender.size - 1) / 2)
}

fn Variant.count_of(self, phrases: Set<Text>) -> Int { phrases.count(it => @phrases.has(it)) }

fn Variant.has_half_of(self, phrases: Set<Text>) -> Bool { @count_of(phrases) * 2 >= phrases.size }

// Returns, for each pattern, the variants that match it best.
fn followers_of(patterns: PhraseIndex, variants: [Variant]) -> List<List<Int>> {
  claim every followers in result {
    every at in followers { 0 <= at < variants.size }
  }

  claim are_disjoint(result)

  var found = List.filled(patterns.size(), List<Int>())
  for at, variant in variants {
    if patterns.best_match(variant.phrases) is some(pattern) { found[pattern].push(at) }
  }

  found
}
