// One response to the consultation, as it arrived.
import time
import unicode
import ./sentences
import ./signature
import ./words

// The stance that the sender stated. It's never guessed from the letter.
pub table Stance | label: Str {
  support        | "Support"
  mixed          | "Mixed"
  unstated       | "Not stated"
  oppose         | "Oppose"
}

pub data Submission {
  name: Text = "",
  email: Text = "",
  neighborhood: Text = "",
  date: time.Date? = none,
  time_of_day: time.TimeOfDay? = none,
  utc_offset: time.Offset = 0,  // The date and time are as written, this many minutes ahead of UTC.
  stance: Stance,
  text: Text,
}

// Two submissions come from the same person if their Persons are equal. An address's letters that
// have no name are one person's.
pub type Person =
  | by_email(Text, name: Text?)
  | by_name(Text, neighborhood: Text)
  | anonymous(row: Int)

// Letters that state different stances are different texts, even if every word is the same.
pub data DistinctText { stance: Stance, key: Text }

// A name with one of these words in it is nobody's, and so is one that's just one of the others.
const words_for_nobody: List<Text> = ["anonymous", "redacted", "withheld"]
const names_for_nobody: List<Text> = ["", "anon", "n a", "none", "not given", "unknown"]

// These come before the "@" of an address that any number of senders may be given.
const mailboxes_for_nobody: List<Text> = [
  "", "anonymous", "donotreply", "noemail", "none", "noreply", "redacted", "withheld",
]

// `row` is where the submission is among the others, which tells anonymous senders apart.
pub fn Submission.person(self, row: Int) -> Person {
  name = if is_own_name(@name) { some(words.name_key(@name)) } else { none }
  if @own_address() is some(address) { return :by_email(unicode.name_key(address), name) }
  if name is some(known) { :by_name(known, words.name_key(@neighborhood)) } else { :anonymous(row) }
}

// `address` is as the first of its senders wrote it.
pub data SharedAddress { address: Text, people: Set<Person> = Set() }

// Returns the addresses that several people wrote from, in the order in which they first appear.
pub fn shared_addresses(submissions: [Submission]) -> List<SharedAddress> {
  var found = Map<Text, SharedAddress>()
  for row, submission in submissions {
    address = submission.own_address() else continue
    edit shared = found.get_or_insert(unicode.name_key(address), SharedAddress { address })
    _ = shared.people.add(submission.person(row))
  }

  found.values().filter(shared => shared.people.size > 1)
}

// Returns the sender's email address, unless there's none or it's a stand-in.
fn Submission.own_address(self) -> Str? {
  address = unicode.trim(bracketed_address(@email) else @email)
  (mailbox, some(_)) = address.cut('@') else return none
  if mailboxes_for_nobody.has(words.of(mailbox).join("")) { none } else { address }
}

// Finds the address in a cell such as "Ann Lee <ann@x.org>".
fn bracketed_address(cell: Str) -> Str? {
  (_, some(rest)) = cell.cut('<') else return none
  for part in rest.split('<') {
    if part.cut('>') is (inside, some(_)) and inside.has('@') { return inside }
  }

  none
}

fn is_own_name(name: Str) -> Bool {
  parts = words.of(name)
  not names_for_nobody.has(parts.join(" ")) and not parts.any(word => words_for_nobody.has(word))
}

// Whether two senders gave different names, neither of which is a stand-in.
pub spec fn Submission.is_named_apart_from(self, other: Submission) -> Bool {
  is_own_name(@name)
    and is_own_name(other.name)
    and words.name_key(@name) != words.name_key(other.name)
}

pub fn Submission.distinct_text(self) -> DistinctText {
  DistinctText { stance: @stance, key: words.key(@body()) }
}

// Returns the letter without its signature, since signing a form letter doesn't make it a new text.
pub fn Submission.body(self) -> Str {
  claim @text.starts_with(result)
  claim result == @text or @has_signature_at(result.size)

  signature.strip(@text, @name, @neighborhood)
}

// Whether the letter has something before `start`, and from there on only its sender's name and
// address.
pub spec fn Submission.has_signature_at(self, start: Int) -> Bool {
  @text.slice(0, start) is some(before)
    and not sentences.is_spacing(before)
    and signature.is_signature(@text, start, @name, @neighborhood)
}

// Returns a number that's greater for a submission that arrived later, or none if it has no date.
pub fn Submission.seconds(self) -> Int? {
  day = try @date
  day.day_number() * 86_400 + (@time_of_day?.ms_since_midnight() else 0) / 1000 - @utc_offset * 60
}
