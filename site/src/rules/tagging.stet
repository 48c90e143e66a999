// Gives each submission, person and distinct text the themes of its sentences.
import ./study { Study }
import ./tally { Entry, Raised }
import ./themes { Themes }

// Returns the study with these themes in its entries.
pub fn apply(study: Study, themes: Themes) -> Study {
  own = themes_of_letters(study, themes)
  of_people = pool(own, study.letters.map(letter => letter.person_speaker))
  of_texts = pool(own, study.letters.map(letter => letter.text_speaker))
  entries = List.filled_by(study.entries.size, row => Entry {
    ..study.entries[row],
    themes: Raised { own: own[row], person: of_people[row], text: of_texts[row] },
  })

  Study { ..study, entries }
}

fn themes_of_letters(study: Study, themes: Themes) -> List<List<Int>> {
  tags = themes.by_sentence()
  of_listings = study.concordance.listings.map(listing => tags.get(listing.key) else [])
  study.concordance.places.map(places => gather(of_listings, places))
}

fn gather(of_listings: [[Int]], places: [Int?]) -> List<Int> {
  var found = List<Int>()
  for place in places {
    if place is some(at) { add_new(edit found, of_listings[at]) }
  }

  found
}

// Returns, for each row, the themes of all the rows that have its speaker.
fn pool(own: [List<Int>], speakers: [Int]) -> List<List<Int>> {
  var pooled = List.filled(own.size, List<Int>())
  for row, speaker in speakers { add_new(edit pooled[speaker], own[row]) }
  speakers.map(speaker => copy pooled[speaker])
}

fn add_new(edit ids: List<Int>, more: [Int]) {
  for id in more {
    if not ids.has(id) { ids.push(id) }
  }
}

// Counts the tagged sentences that no letter has.
pub fn absent(study: Study, themes: Themes) -> Int {
  tags = themes.by_sentence()
  tags.size - study.concordance.listings.count(listing => tags.has(listing.key))
}
