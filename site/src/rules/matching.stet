// Finds the letters that began as the same form letter, by the phrases that they share.
//
// The most widely sent letters become patterns, and each letter joins the pattern that it shares
// most with. Letters are compared only with patterns and never with each other, so a chain of small
// edits can't join two campaigns together.
import ./grouping { Grouping, Proposal }
import ./submission { Person, Stance, Submission, Wording }
import ./words

// It takes this many different people to make a campaign.
pub const fewest_senders = 3

// A letter that shares this many phrases with a pattern can add any amount of its own. One that
// shares fewer has to be half made of them, or quoting a slogan would be joining a campaign.
const long_passage = 20

// All the submissions that have one wording.
data Variant { phrases: Set<Text>, rows: List<Int> = [], senders: Set<Person> = Set() }

// Groups the submissions into campaigns, with the largest first.
pub fn group(take submissions: List<Submission>) -> Grouping {
  claim identical(result.submissions, old submissions)

  var proposals = List<Proposal>()
  for stance in Stance.all {
    for rows in find_campaigns(variants_of(submissions, stance)) {
      proposals.push(Proposal { stance, rows })
    }
  }

  proposals.sort_by(proposal => -proposal.rows.size)
  Grouping(submissions, proposals)
}

fn variants_of(submissions: [Submission], stance: Stance) -> List<Variant> {
  var variants = Map<Wording, Variant>()
  for row, submission in submissions {
    if submission.stance != stance { continue }
    wording = submission.wording()
    if not variants.has(wording) {
      variants[wording] = Variant { phrases: words.phrases(wording.key) }
    }

    variants[wording].rows.push(row)
    _ = variants[wording].senders.add(submission.person(row))
  }

  variants.values()
}

// Returns the rows of each campaign.
fn find_campaigns(variants: [Variant]) -> List<List<Int>> {
  candidates = choose_patterns(variants)

  // A pattern that too few people follow is dropped, and its letters get another chance to match.
  var patterns = Patterns {}
  for at, followers in candidates.followers(variants) {
    senders = Set.of(followers.flat_map(follower => variants[follower].senders.keys()))
    if senders.size >= fewest_senders { patterns.add(candidates.phrases[at]) }
  }

  patterns.followers(variants).map(followers => followers.flat_map(at => copy variants[at].rows))
}

fn choose_patterns(variants: [Variant]) -> Patterns {
  var uses = Map<Text, Int>()
  for variant in variants {
    for phrase in variant.phrases { uses.get_or_insert(phrase, 0) += variant.senders.size }
  }

  // Where nobody sent a form letter unchanged, the copy with most of its phrases stands in for it.
  ranked = variants.sorted_by(variant => {
    (-variant.senders.size, -variant.phrases.map(phrase => uses[phrase]).sum())
  })

  var patterns = Patterns {}
  for variant in ranked {
    if patterns.best_match(variant.phrases) is not none { continue }
    shared = variant.phrases.filter(phrase => uses[phrase] >= fewest_senders)
    if is_match(shared.size, shared.size, variant.phrases.size) { patterns.add(shared) }
  }

  patterns
}

type Patterns {
  phrases: List<Set<Text>> = [],

  // For each phrase, these are the patterns that have it.
  index: Map<Text, List<Int>> = Map(),
}

fn Patterns.add(edit self, phrases: Set<Text>) {
  for phrase in phrases { @index.get_or_insert(phrase, []).push(@phrases.size) }
  @phrases.push(phrases)
}

// A letter has to keep at least half of a pattern's phrases.
fn is_match(shared: Int, in_pattern: Int, in_letter: Int) -> Bool {
  keeps_enough = shared > 0 and shared * 2 >= in_pattern
  keeps_enough and (shared >= long_passage or shared * 2 >= in_letter)
}

// Returns the matching pattern that a letter shares most phrases with, or the earliest of those.
fn Patterns.best_match(self, letter: Set<Text>) -> Int? {
  var shared = Map<Int, Int>()
  for phrase in letter {
    holders = @index.get(phrase) else continue
    for pattern in holders { shared.get_or_insert(pattern, 0) += 1 }
  }

  matches = shared.keys().filter(at => is_match(shared[at], @phrases[at].size, letter.size))
  matches.min_by(at => (-shared[at], at))
}

// Returns, for each pattern, the variants that match it best.
fn Patterns.followers(self, variants: [Variant]) -> List<List<Int>> {
  var found = List.filled(@phrases.size, List<Int>())
  for at, variant in variants {
    if @best_match(variant.phrases) is some(pattern) { found[pattern].push(at) }
  }

  found
}
