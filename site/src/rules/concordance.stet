// Each different sentence in a file, and where it's used. It's worked out once, so that tagging and
// finding never have to read the letters again.
import ./passages { Passage }
import ./study { Letter }
import ./words

// `text` is the sentence as it first appears, and `spaced_words` is what a phrase is looked for in.
pub data Listing { key: Text, text: Text, spaced_words: Text }

pub data Concordance {
  listings: List<Listing>,

  // For each letter, where each of its passages is listed. Spacing and signatures aren't.
  places: List<List<Int?>>,

  // For each listing, how many submissions have it.
  uses: List<Int>,
}

pub fn Concordance.new(letters: [Letter]) -> Concordance {
  claim result.is_of(letters)

  var lister = Lister {}, places = List<List<Int?>>()
  for letter in letters { places.push(lister.list_all(letter.passages)) }
  uses = count_uses(places, lister.listings.size)
  Concordance { listings: lister.listings, places, uses }
}

// Whether each of the letters' sentences, and nothing else, has the place of its own key.
pub spec fn Concordance.is_of(self, letters: [Letter]) -> Bool {
  @places.size == letters.size
    and every row, letter in letters { are_placed(letter.passages, @places[row], @listings) }
}

pub spec fn are_placed(passages: [Passage], places: [Int?], listings: [Listing]) -> Bool {
  places.size == passages.size and every at, passage in passages {
    match places[at] {
      some(place) => passage.is_sentence() and is_listed_at(place, passage.text, listings)
      none => not passage.is_sentence()
    }
  }
}

spec fn is_listed_at(place: Int, text: Str, listings: [Listing]) -> Bool {
  0 <= place < listings.size
    and words.sentence_key(text) returns _
    and listings[place].key == words.sentence_key(text)
}

// Most sentences are copies, and a key is slow to work out, so spellings are remembered too.
type Lister {
  listings: List<Listing> = [],
  by_key: Map<Text, Int> = Map(),
  by_spelling: Map<Text, Int> = Map(),
}
  claim every key, place in @by_key { 0 <= place < @listings.size and @listings[place].key == key }
  claim every text, place in @by_spelling { is_listed_at(place, text, @listings) }

fn Lister.list_all(edit self, passages: [Passage]) -> List<Int?> {
  claim are_placed(passages, result, @listings) and has_grown(@listings, old @listings)

  var places = List<Int?>()
  for passage in passages {
    places.push(if passage.is_sentence() { @list(passage.text) } else { none })
  }

  places
}

fn Lister.list(edit self, text: Str) -> Int {
  claim is_listed_at(result, text, @listings) and has_grown(@listings, old @listings)

  if @by_spelling.get(text) is some(known) { return known }
  key = words.sentence_key(text)
  place = @by_key.get(key) else @listings.size
  if place == @listings.size {
    @listings.push(Listing { key, text, spaced_words: spaced(words.of(text)) })
    @by_key[key] = place
  }

  @by_spelling[text] = place
  place
}

spec fn has_grown(listings: [Listing], before: [Listing]) -> Bool {
  listings.size >= before.size and every at, listing in before { listings[at].key == listing.key }
}

fn count_uses(places: [List<Int?>], listings: Size) -> List<Int> {
  var uses = List.filled(listings, 0)
  for own in places {
    for place in Set.of(own.filter_map(it => it)) { uses[place] += 1 }
  }

  uses
}

// A space at each end lets a search for such text match only whole words.
fn spaced(parts: [Text]) -> Text { " {parts.join(" ")} " }

pub data Found { key place: Int, text: Text, submissions: Int }

// Returns the sentences that have a phrase's words in a row, with the most used first.
pub fn Concordance.find(self, phrase: Str) -> List<Found> {
  parts = words.of(phrase)
  if parts.is_empty() { return [] }
  wanted = spaced(parts)
  var found = List<Found>()
  for place, listing in @listings {
    if listing.spaced_words.contains(wanted) {
      found.push(Found { place, text: listing.text, submissions: @uses[place] })
    }
  }

  found.sorted_by(it => -it.submissions)
}
