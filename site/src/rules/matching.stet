// Finds the letters that began as the same form letter, by the phrases that they share.
//
// The most widely sent letters become patterns, and each letter joins the pattern that it shares
// most with. No letter joins by being like another member, so a chain of small edits can't link two
// campaigns. Letters are compared with each other only to check a pattern, in pasting.stet.
import ./grouping { Grouping, Proposal, fewest_senders }
import ./pasting
import ./phrase_index { PhraseIndex }
import ./submission { DistinctText, Person, Stance, Submission }
import ./variant { Variant, has_sent_one, people_using, senders_of, usual_phrases }
import ./words

part proofs/matching

// Groups the submissions into campaigns, with the largest first.
pub fn group(take submissions: List<Submission>) -> Grouping {
  claim identical(result.submissions, old submissions)
  claim every campaign in 0..result.stances.size {
    has_three_senders(result.submissions, result.rows_in(campaign))
  }

  // Letters that are one distinct text are all in one campaign, or all stand alone.
  claim every a, first in result.submissions {
    every b, second in result.submissions {
      if first.distinct_text() returns this
          and second.distinct_text() returns that
          and this == that {
        result.campaign_of[a] == result.campaign_of[b]
      }
    }
  }

  var proposals = List<Proposal>()
  for done, stance in Stance.all {
    invariant every proposal in proposals {
      is_sound(proposal, submissions) and Int(proposal.stance) < done
    }

    invariant are_apart(proposals)

    proposals.extend(propose(submissions, stance))
  }

  proposals.sort_by(proposal => -proposal.rows.size)
  grouping = Grouping(submissions, proposals)

  proof granting_keeps_rules(grouping, proposals)
  grouping
}

// The number is written out, so that the claim doesn't follow a slip in `fewest_senders`.
pub spec fn has_three_senders(sent: [Submission], rows: [Int]) -> Bool {
  any senders: Set<Person> { senders.size >= 3 and are_among_senders(senders, sent, rows) }
}

spec fn are_among_senders(people: Set<Person>, sent: [Submission], rows: [Int]) -> Bool {
  opaque

  every person in people {
    any row in rows {
      sent.get(row) is some(letter) and letter.person(row) == person
    }
  }
}

fn propose(submissions: [Submission], stance: Stance) -> List<Proposal> {
  claim every proposal in result {
    proposal.stance == stance and is_sound(proposal, submissions)
  }

  claim are_apart(result)

  variants = variants_of(submissions, stance)
  campaigns = find_campaigns(variants)
  proposals = campaigns.map(followers => Proposal { stance, rows: rows_of(variants, followers) })
  prove every at, proposal in proposals { has_three_senders(submissions, proposal.rows) } by {
    followers_are_senders(submissions, variants, campaigns[at], proposal.rows)
  }

  proposals
}

fn rows_of(variants: [Variant], followers: [Int]) -> List<Int> {
  claim every row: Int {
    result.has(row)
      == any at in followers { variants.get(at) is some(variant) and variant.rows.has(row) }
  }

  followers.flat_map(at => copy variants[at].rows)
}

fn variants_of(submissions: [Submission], stance: Stance) -> List<Variant> {
  claim every variant in result {
    is_whole(variant.rows, stance, submissions)
      and are_among_senders(variant.senders, submissions, variant.rows)
  }

  claim every a, first in result {
    every b, second in result { a == b or have_no_overlap(first.rows, second.rows) }
  }

  var variants = Map<DistinctText, Variant>()
  for row, submission in submissions {
    invariant every text, variant in variants {
      every it in variant.rows {
        0 <= it < row
          and submissions[it].stance == stance
          and submissions[it].distinct_text() == text
      }
    }

    invariant every done in 0..row {
      if submissions[done].stance == stance {
        variants.get(submissions[done].distinct_text()) is some(variant) and variant.rows.has(done)
      }
    }

    invariant every _, variant in variants {
      are_among_senders(variant.senders, submissions, variant.rows)
    }

    if submission.stance != stance { continue }
    text = submission.distinct_text()
    if not variants.has(text) {
      variants[text] = Variant { phrases: words.phrases(text.key) }
    }

    variants[text].rows.push(row)
    _ = variants[text].senders.add(submission.person(row))
  }

  variants.values()
}

// Returns the variants in each campaign.
fn find_campaigns(variants: [Variant]) -> List<List<Int>> {
  claim every followers in result { has_enough_senders(variants, followers) }
  claim every followers in result {
    every at in followers { 0 <= at < variants.size }
  }

  claim are_disjoint(result)

  var following = followers_of(choose_patterns(variants), variants)
  following.sort_by(followers => -senders_of(variants, followers).size)

  // A pattern was a guess from one letter, additions and all. So each campaign now goes by what
  // most of its senders wrote, and the letters that are left over get another chance to match.
  var patterns = PhraseIndex(), campaigns = List<List<Int>>()
  for at, guessed in following {
    invariant are_disjoint(campaigns)
    invariant every campaign in campaigns {
      every later in at..following.size { have_no_overlap(campaign, following[later]) }
    }

    if senders_of(variants, guessed).size < fewest_senders { break }
    usual = usual_phrases(variants, guessed)
    followers = not_taken_by(patterns, variants, guessed, usual)
    if senders_of(variants, followers).size < fewest_senders { continue }
    patterns.add(if followers == guessed { usual } else { usual_phrases(variants, followers) })
    campaigns.push(followers)
  }

  place_strays(edit campaigns, patterns, variants)
  campaigns
}

// If these followers' form letter turns out to be a larger campaign's, that takes all that it can.
fn not_taken_by(
  larger: PhraseIndex,
  variants: [Variant],
  followers: [Int],
  form: Set<Text>,
) -> List<Int> {
  claim every at in result { followers.has(at) }

  if larger.best_match(form) is none { return followers }
  followers.filter(at => larger.best_match(variants[at].phrases) is none)
}

// Adds each variant that isn't in a campaign to the one that it matches best, if there's any.
fn place_strays(edit campaigns: List<List<Int>>, patterns: PhraseIndex, variants: [Variant]) {
  proved require are_disjoint(campaigns)
  claim are_disjoint(campaigns) and have_grown(old campaigns, campaigns, variants.size)

  placed = Set.of(campaigns.flat_map(followers => copy followers))
  for at, variant in variants {
    invariant are_disjoint(campaigns) and have_grown(old campaigns, campaigns, at)

    if not placed.has(at) and patterns.best_match(variant.phrases) is some(campaign) {
      campaigns[campaign].push(at)
    }
  }
}

// Guesses at the form letters, taking each from a letter that matches none of the earlier guesses.
fn choose_patterns(variants: [Variant]) -> PhraseIndex {
  uses = people_using(variants, List.filled_by(variants.size, at => at))

  // Where nobody sent a form letter unchanged, the copy with most of its phrases stands in for it.
  ranked = variants.sorted_by(variant => {
    (-variant.senders.size, -variant.phrases.map(phrase => uses[phrase]).sum())
  })

  var letters = PhraseIndex()
  for variant in variants { letters.add(variant.phrases) }

  var patterns = PhraseIndex()
  for variant in ranked {
    if patterns.best_match(variant.phrases) is not none { continue }

    // Phrases that too few people used are taken to be the sender's own.
    var guess = variant.phrases.filter(phrase => uses[phrase] >= fewest_senders)
    if not phrase_index.is_real_part(guess.size, variant.phrases.size) { continue }
    pasting.keep_one_form(edit guess, variant, variants, letters)
    patterns.add(guess)
  }

  patterns
}

// Returns, for each pattern, the variants that match it best.
fn followers_of(patterns: PhraseIndex, variants: [Variant]) -> List<List<Int>> {
  claim every followers in result {
    every at in followers { 0 <= at < variants.size }
  }

  claim are_disjoint(result)

  var found = List.filled(patterns.size(), List<Int>())
  for at, variant in variants {
    if patterns.best_match(variant.phrases) is some(pattern) { found[pattern].push(at) }
  }

  found
}
