part of form_letter

spec fn has_seen(seen: Map<Text, Sightings>, key: Str, person: Person) -> Bool {
  seen.get(key) is some(sightings) and sightings.senders.has(person)
}

spec fn has_seen_all(seen: Map<Text, Sightings>, sent: [Submission], rows: [Int]) -> Bool {
  every key: Text {
    every person: Person {
      has_seen(seen, key, person) == is_user(person, key, sent, rows)
    }
  }
}

spec fn is_filed_by_key(seen: Map<Text, Sightings>) -> Bool {
  every key, sightings in seen {
    every text, _ in sightings.spellings { words.sentence_key(text) == key }
  }
}

proof fn sightings_show_majority(
  key: Text,
  sent: [Submission],
  rows: [Int],
  senders: Set<Person>,
  seen: Map<Text, Sightings>,
) {
  require are_senders(senders, sent, rows), has_seen_all(seen, sent, rows)
  claim is_used_by_most(key, sent, rows)
    == (seen.get(key) is some(sightings) and sightings.senders.size * 2 > senders.size)

  users = seen.get(key)?.senders else Set<Person>()
  any_sets_will_do(key, sent, rows, senders, users)
}

// Sets that have the same people are the same size, whatever order they were added in.
proof fn any_sets_will_do(
  key: Text,
  sent: [Submission],
  rows: [Int],
  senders: Set<Person>,
  users: Set<Person>,
) {
  require are_senders(senders, sent, rows), are_users(users, key, sent, rows)
  claim if users.size * 2 > senders.size { is_used_by_most(key, sent, rows) }
  claim if is_used_by_most(key, sent, rows) { users.size * 2 > senders.size }

  prove every others: Set<Person> {
    if are_senders(others, sent, rows) { senders.size <= others.size }
  }

  prove every others: Set<Person> {
    if are_users(others, key, sent, rows) { others.size <= users.size }
  }
}
