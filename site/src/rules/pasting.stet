// Notices when a guess at a form letter is really two forms that someone pasted together. Left as
// it is, such a guess would match the senders of both, and merge their campaigns.
//
// The rule is that a guess is two forms if too few people for a campaign sent it in those words,
// and more people sent each of its two parts alone than sent them together. It's then cut down to
// one of them, if that makes a difference to a campaign.
import ./grouping { fewest_senders }
import ./phrase_index { PhraseIndex }
import ./submission { Person }
import ./variant { Variant, senders_of }

// Cuts a guess down to the phrases of one form letter. `letters` is an index of all the variants,
// and `source` is the one that the guess was made from.
pub fn keep_one_form(
  edit guess: Set<Text>,
  source: Variant,
  variants: [Variant],
  letters: PhraseIndex,
) {
  // What's left may still be several forms. This ends, since each copy lacks some of the guess.
  var senders: read Set<Person> = source.senders
  while copy_of_main_form(guess, senders, variants, letters) is some(at) {
    guess.retain_all(variants[at].phrases)
    senders = variants[at].senders
  }
}

// If a guess is two forms, returns the variant that's the fullest copy of the main one alone.
fn copy_of_main_form(
  guess: Set<Text>,
  senders: Set<Person>,
  variants: [Variant],
  letters: PhraseIndex,
) -> Int? {
  if senders.size >= fewest_senders { return none }
  kin = find_kin(guess, senders, variants, letters)
  parts = try split_in_two(guess, kin, variants)
  camps = sort_into_camps(kin, parts, variants)
  if not are_two_forms(camps, kin.followers.has(parts.rival), variants) { return none }
  camps.main_alone.max_by(at => kin.kept[at])
}

// The variants that borrow from a guess.
data Kin {
  all: List<Int>,

  // For each of them, this is how many of the guess's phrases it has.
  kept: Map<Int, Int>,

  // These would match the guess, and were sent by someone other than its own senders.
  followers: List<Int>,
}

fn find_kin(
  guess: Set<Text>,
  senders: Set<Person>,
  variants: [Variant],
  letters: PhraseIndex,
) -> Kin {
  kept = letters.borrowers(guess)
  all = kept.keys()
  followers = all.filter(at => {
    phrase_index.keeps_half(kept[at], guess.size) and not senders.has_all(variants[at].senders)
  })

  Kin { all, kept, followers }
}

// The phrases that only one of the supposed forms has. An opening that they share is in neither.
// `rival` is the variant that the other form was taken from.
data Parts { main: Set<Text>, other: Set<Text>, rival: Int }

// The main form would be what a typical follower has of the guess. The other would be in a letter
// that's unlike the main form, and has most of the rest.
fn split_in_two(guess: Set<Text>, kin: Kin, variants: [Variant]) -> Parts? {
  typical = try typical_follower(kin, variants)
  main_form = guess.intersection(variants[typical].phrases)
  rest = guess.difference(main_form)
  if rest.is_empty() { return none }
  unlike = kin.all.filter(at => not variants[at].has_half_of(main_form))
  rival = try unlike.max_by(at => variants[at].count_of(rest))
  Parts {
    main: main_form.difference(variants[rival].phrases),
    other: rest.intersection(variants[rival].phrases),
    rival,
  }
}

// Returns the middle follower by how much it keeps, counting only each person's least.
fn typical_follower(kin: Kin, variants: [Variant]) -> Int? {
  var by_sender = Map<Person, Int>()
  for at in kin.followers.sorted_by(at => kin.kept[at]) {
    for sender in variants[at].senders { _ = by_sender.get_or_insert(sender, at) }
  }

  try by_sender.values().get((by_sender.size - 1) / 2)
}

// The kin, by which parts they have at least half of.
data Camps { main_alone: List<Int> = [], other_alone: List<Int> = [], both: List<Int> = [] }

fn sort_into_camps(kin: Kin, parts: Parts, variants: [Variant]) -> Camps {
  var camps = Camps {}
  for at in kin.all {
    match (variants[at].has_half_of(parts.main), variants[at].has_half_of(parts.other)) {
      (true, false) => camps.main_alone.push(at)
      (false, true) => camps.other_alone.push(at)
      (true, true) => camps.both.push(at)
      (false, false) => {}
    }
  }

  camps
}

// `takes_rival` says whether the guess as it stands would match the other form's letter.
fn are_two_forms(camps: Camps, takes_rival: Bool, variants: [Variant]) -> Bool {
  main = senders_of(variants, camps.main_alone).size
  other = senders_of(variants, camps.other_alone).size
  if min(main, other) <= senders_of(variants, camps.both).size { return false }

  // Telling them apart only matters if it saves a campaign, or keeps outsiders from joining one.
  other >= fewest_senders or (main >= fewest_senders and takes_rival)
}
