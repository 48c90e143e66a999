// Gives each submission, person and distinct text the themes of its sentences.
import ./moves
import ./study { Letter, Study, members, same_members }
import ./tally { Entry, Raised }
import ./themes { Themes }
import ./voices { Voice }
import ./words

// Returns the study with these themes in its entries.
pub fn apply(study: Study, themes: Themes) -> Study {
  // A voice has a theme just if one of its letters has a sentence with that tag.
  claim every row, entry in result.entries {
    every voice: Voice {
      every id: Int {
        entry.themes.by(voice).has(id) == is_raised(study, themes, row, voice, id)
      }
    }
  }

  claim differ_only_in_themes(result, study)

  own = themes_of_letters(study, themes)
  of_people = pool(own, study.letters.map(letter => letter.person_speaker))
  of_texts = pool(own, study.letters.map(letter => letter.text_speaker))
  with_themes(study, List.filled_by(own.size, row => {
    Raised { own: own[row], person: of_people[row], text: of_texts[row] }
  }))
}

// `raised` has each row's themes.
fn with_themes(study: Study, raised: [Raised]) -> Study {
  require raised.size == study.entries.size
  claim every row, entry in result.entries { entry.themes == raised[row] }
  claim differ_only_in_themes(result, study)

  entries =
    List.filled_by(study.entries.size, row => Entry { ..study.entries[row], themes: raised[row] })
  prove every at in 0..study.campaigns.size {
    members(entries, at) == members(study.entries, at)
  } by {
    same_members(entries, study.entries, at)
  }

  study.revised(study.letters, entries, study.campaigns)
}

// Whether every letter, quotation and campaign is the same, and everyone's place in the other
// charts.
spec fn differ_only_in_themes(study: Study, other: Study) -> Bool {
  identical(study.letters, other.letters)
    and identical(study.campaigns, other.campaigns)
    and identical(study.neighborhoods, other.neighborhoods)
    and identical(study.calendar, other.calendar)
    and identical(study.concordance, other.concordance)
    and every row, entry in study.entries {
      entry == Entry { ..other.entries[row], themes: entry.themes }
    }
}

// A move changes nobody's sentences, so everyone keeps their themes.
pub proof fn moves_change_no_themes(begun: Study, now: Study, themes: Themes, voice: Voice) {
  require moves.differ_only_by_moves(now, begun)
  require apply(begun, themes) returns _, apply(now, themes) returns _
  claim every row, entry in apply(now, themes).entries {
    every id: Int {
      entry.themes.by(voice).has(id) == apply(begun, themes).entries[row].themes.by(voice).has(id)
    }
  }

  prove every row, letter in now.letters {
    every id: Int {
      has_tagged_sentence(letter, themes, id) == has_tagged_sentence(begun.letters[row], themes, id)
    }
  }
}

spec fn is_raised(study: Study, themes: Themes, row: Int, voice: Voice, id: Int) -> Bool {
  any other, letter in study.letters {
    is_same_voice = match voice {
      :submissions => other == row
      :people => letter.person_speaker == study.letters[row].person_speaker
      :texts => letter.text_speaker == study.letters[row].text_speaker
    }

    is_same_voice and has_tagged_sentence(letter, themes, id)
  }
}

spec fn has_tagged_sentence(letter: Letter, themes: Themes, id: Int) -> Bool {
  opaque

  any passage in letter.passages {
    passage.role is not :spacing | :signature
      and themes.has_tag(id, words.sentence_key(passage.text))
  }
}

fn themes_of_letters(study: Study, themes: Themes) -> List<List<Int>> {
  claim result.size == study.letters.size
  claim every row, letter in study.letters {
    every id: Int {
      result[row].has(id) == has_tagged_sentence(letter, themes, id)
    }
  }

  tags = themes.by_sentence()
  of_listings = study.concordance.listings.map(listing => tags.get(listing.key) else [])
  study.concordance.places.map(places => gather(of_listings, places))
}

fn gather(of_listings: [[Int]], places: [Int?]) -> List<Int> {
  claim every id: Int {
    result.has(id) == any place in places {
      place is some(at) and of_listings.get(at) is some(ids) and ids.has(id)
    }
  }

  var found = List<Int>()
  for place in places {
    if place is some(at) { add_new(edit found, of_listings[at]) }
  }

  found
}

// Returns, for each row, the themes of all the rows that have its speaker.
fn pool(own: [List<Int>], speakers: [Int]) -> List<List<Int>> {
  require own.size == speakers.size
  claim result.size == speakers.size
  claim every row, speaker in speakers {
    every id: Int {
      result[row].has(id)
        == any other in 0..own.size { speakers[other] == speaker and own[other].has(id) }
    }
  }

  var pooled = List.filled(own.size, List<Int>())
  for row, speaker in speakers {
    invariant pooled.size == own.size and every at, ids in pooled {
      every id: Int {
        ids.has(id) == any done in 0..row { speakers[done] == at and own[done].has(id) }
      }
    }

    add_new(edit pooled[speaker], own[row])
  }

  speakers.map(speaker => copy pooled[speaker])
}

fn add_new(edit ids: List<Int>, more: [Int]) {
  claim every id: Int { ids.has(id) == (old ids.has(id) or more.has(id)) }

  for id in more {
    if not ids.has(id) { ids.push(id) }
  }
}

// Counts the tagged sentences that no letter has.
pub fn absent(study: Study, themes: Themes) -> Int {
  tags = themes.by_sentence()
  tags.size - study.concordance.listings.count(listing => tags.has(listing.key))
}
