// The letters as the matching sees them. Lists of numbers here are places in a list of variants.
import ./submission { Person }

// All the submissions that are one distinct text.
pub data Variant { phrases: Set<Text>, rows: List<Int> = [], senders: Set<Person> = Set() }

pub fn Variant.count_of(self, phrases: Set<Text>) -> Int { phrases.count(it => @phrases.has(it)) }

pub fn Variant.has_half_of(self, phrases: Set<Text>) -> Bool {
  @count_of(phrases) * 2 >= phrases.size
}

pub fn senders_of(variants: [Variant], among: [Int]) -> Set<Person> {
  claim every person in result { has_sent_one(person, variants, among) }

  Set.of(among.flat_map(at => variants[at].senders.keys()))
}

pub spec fn has_sent_one(person: Person, variants: [Variant], among: [Int]) -> Bool {
  any at in among {
    variants.get(at) is some(variant) and variant.senders.has(person)
  }
}

// Returns the phrases that more than half of these variants' senders used.
pub fn usual_phrases(variants: [Variant], among: [Int]) -> Set<Text> {
  senders = senders_of(variants, among).size
  var uses = people_using(variants, among)
  uses.retain((_, people) => people * 2 > senders)
  Set.of(uses.keys())
}

// Counts the people who used each phrase in these variants, however many each of them sent.
pub fn people_using(variants: [Variant], among: [Int]) -> Map<Text, Int> {
  var sent_by = Map<Person, List<Int>>()
  for at in among {
    for sender in variants[at].senders { sent_by.get_or_insert(sender, []).push(at) }
  }

  // Those who sent the same variants are counted together, since most of a campaign did. Most
  // sent only one, so the first's phrases aren't gathered into another set.
  var uses = Map<Text, Int>()
  for sent, people in sent_by.values().group_by(sent => copy sent) {
    first = variants[sent[0]].phrases
    others = Set.of(sent[1..].flat_map(at => variants[at].phrases.keys())).difference(first)
    for phrase in first { uses.get_or_insert(phrase, 0) += people.size }
    for phrase in others { uses.get_or_insert(phrase, 0) += people.size }
  }

  uses
}
