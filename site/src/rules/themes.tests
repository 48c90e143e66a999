fn names(themes: Themes) -> List<Text> { themes.list.map(theme => copy theme.name) }

test "a name is refused if it's blank, taken or the last bar's, or has a semicolon" {
  var themes = Themes()
  _ = themes.make("  Parking\u{a0}")
  buses = themes.make("Buses")
  expect themes.make(" park ing") fails BadName.taken
  expect themes.make(each("no theme", "NOTHEME")) fails BadName.reserved
  expect themes.make("Cars; vans") fails BadName.semicolon
  expect themes.make(each("", " \u{a0}\t")) fails BadName.blank
  expect themes.rename(buses, "PARKING") fails BadName.taken
  expect themes.rename(buses, "No  Theme") fails BadName.reserved
  expect names(themes) == ["Parking", "Buses"]
}

test "a renamed theme keeps its place and its tags, and may be respelled" {
  var themes = Themes()
  buses = themes.make("Buses")
  _ = themes.make("Trees")
  themes.tag(buses, "The bus is late.")
  themes.rename(buses, "BUSES")
  themes.rename(buses, "Bus service")
  expect names(themes) == ["Bus service", "Trees"] and themes.name_of(buses) == "Bus service"
  expect themes.list[0].tags.values() == ["The bus is late."]
}

test "a sentence is tagged once, and untagged, however it's spelled" {
  var themes = Themes()
  trees = themes.make("Trees")
  for sentence in ["- Plant more trees.", "PLANT  MORE TREES!", "Plant more trees?"] {
    themes.tag(trees, sentence)
  }

  expect themes.list[0].tags.values() == ["- Plant more trees.", "Plant more trees?"]
  themes.untag(trees, "plant more trees")
  expect themes.list[0].tags.values() == ["Plant more trees?"]
}

test "a theme that's made again after being deleted comes last, with no tags and a new id" {
  var themes = Themes()
  trees = themes.make("Trees")
  _ = themes.make("Noise")
  themes.tag(trees, "Plant more trees.")
  themes.delete(trees)
  expect themes.make("Trees") != trees
  expect names(themes) == ["Noise", "Trees"] and themes.list[1].tags.is_empty()
}

test "themes aren't the same once one tag has been swapped for another" {
  var themes = Themes()
  trees = themes.make("Trees")
  themes.tag(trees, "Oaks.")
  before = copy themes
  themes.untag(trees, "Oaks.")
  themes.tag(trees, "Elms.")
  expect before.is_same_as(before) and not themes.is_same_as(before)
}
