// Finds which of many texts share phrases with a given one, and says how much sharing is enough.

// A letter that shares this many phrases with a form letter can add any amount of its own.
const long_passage = 20

// Texts, each known by its phrases and numbered as it was added.
pub type PhraseIndex {
  // For each text, this is how many phrases it has.
  sizes: List<Int> = [],

  // For each phrase, these are the texts that have it.
  holders: Map<Text, List<Int>> = Map(),
}

pub fn PhraseIndex.new() -> PhraseIndex { PhraseIndex {} }

pub fn PhraseIndex.size(self) -> Size { @sizes.size }

pub fn PhraseIndex.add(edit self, phrases: Set<Text>) {
  for phrase in phrases { @holders.get_or_insert(phrase, []).push(@sizes.size) }
  @sizes.push(phrases.size)
}

// Whether the phrases that a letter shares are a real part of it: a long passage, or half of all
// that it has. Otherwise, quoting a slogan would be joining a campaign.
pub fn is_real_part(shared: Int, in_letter: Int) -> Bool {
  shared > 0 and (shared >= long_passage or shared * 2 >= in_letter)
}

pub fn keeps_half(shared: Int, in_form: Int) -> Bool { shared * 2 >= in_form }

// Takes the texts as form letters, and returns the one that a letter shares most phrases with, or
// the earliest of those. The letter has to keep half of it, as a real part of itself.
pub fn PhraseIndex.best_match(self, letter: Set<Text>) -> Int? {
  shared = @overlaps(letter, (count, in_form) => {
    keeps_half(count, in_form) and is_real_part(count, letter.size)
  })

  shared.keys().min_by(at => (-shared[at], at))
}

// Takes the texts as letters, and returns those that have a real part in common with a form letter,
// however little of the form that is. Each comes with how many of the form's phrases it has.
pub fn PhraseIndex.borrowers(self, form: Set<Text>) -> Map<Int, Int> {
  @overlaps(form, (count, in_letter) => is_real_part(count, in_letter))
}

// Returns how many of these phrases each text has, if it has any and they're enough for its size.
fn PhraseIndex.overlaps(
  self,
  phrases: Set<Text>,
  are_enough: fn(Int, Int) -> Bool,
) -> Map<Int, Int> {
  // Most letters have some phrase in common with many others, so a Map would be slow to count in.
  var shared = List.filled(@sizes.size, u32(0)), met = List<Int>()
  for phrase in phrases {
    holders = @holders.get(phrase) else continue
    for holder in holders {
      if shared[holder] == 0 { met.push(holder) }
      shared[holder] += 1
    }
  }

  Map.of(met.filter(at => are_enough(shared[at], @sizes[at])), at => (at, Int(shared[at])))
}
