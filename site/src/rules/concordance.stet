// Each different sentence in a file, and where it's used. It's worked out once, so that tagging and
// finding never have to read the letters again.
import ./passages { Passage }
import ./study { Letter }
import ./words

// `text` is the sentence as it first appears, and `wording` is its words, as `spaced` gives them.
pub data Listing { key: Text, text: Text, wording: Text }

pub data Concordance {
  listings: List<Listing>,

  // For each letter, where each of its passages is listed. Spacing and signatures aren't.
  places: List<List<Int?>>,

  // For each listing, how many submissions have it.
  uses: List<Int>,
}

pub fn Concordance.new(letters: [Letter]) -> Concordance {
  var lister = Lister {}, places = List<List<Int?>>()
  for letter in letters { places.push(lister.list_all(letter.passages)) }
  uses = count_uses(places, lister.listings.size)
  Concordance { listings: lister.listings, places, uses }
}

// Most sentences are copies, and a key is slow to work out, so spellings are remembered too.
type Lister {
  listings: List<Listing> = [],
  by_key: Map<Text, Int> = Map(),
  by_spelling: Map<Text, Int> = Map(),
}

fn Lister.list_all(edit self, passages: [Passage]) -> List<Int?> {
  var places = List<Int?>()
  for passage in passages {
    places.push(if passage.is_sentence() { @list(passage.text) } else { none })
  }

  places
}

fn Lister.list(edit self, text: Str) -> Int {
  if @by_spelling.get(text) is some(known) { return known }
  key = words.sentence_key(text)
  place = @by_key.get(key) else @listings.size
  if place == @listings.size {
    @listings.push(Listing { key, text, wording: spaced(words.of(text)) })
    @by_key[key] = place
  }

  @by_spelling[text] = place
  place
}

fn count_uses(places: [List<Int?>], listings: Size) -> List<Int> {
  var uses = List.filled(listings, 0)
  for own in places {
    for place in Set.of(own.filter_map(it => it)) { uses[place] += 1 }
  }

  uses
}

// A space at each end lets a search for such text match only whole words.
fn spaced(parts: [Text]) -> Text { " {parts.join(" ")} " }

pub data Found { key place: Int, text: Text, submissions: Int }

// Returns the sentences that have a phrase's words in a row, with the most used first.
pub fn Concordance.find(self, phrase: Str) -> List<Found> {
  parts = words.of(phrase)
  if parts.is_empty() { return [] }
  wanted = spaced(parts)
  var found = List<Found>()
  for place, listing in @listings {
    if listing.wording.contains(wanted) {
      found.push(Found { place, text: listing.text, submissions: @uses[place] })
    }
  }

  found.sorted_by(it => -it.submissions)
}
