// The officer's themes, and the sentences that are tagged with each. They belong to no one file.
import unicode
import ./words

// The chart's last bar has this id and this name, so no theme may.
pub const no_theme = 0
pub const no_theme_name = "No theme"

// `tags` has each sentence by its key, spelled as it was when it was tagged.
pub data Theme { key id: Int, name: Text, tags: Map<Text, Text> = Map() }

pub table BadName | reason: Str {
  blank           | "A theme needs a name."
  taken           | "There's already a theme with that name."
  reserved        | "A theme can't be called “No theme”, which is the chart's last bar."
  semicolon       | "A theme's name can't have a semicolon, which separates themes in the download."
}

// The themes are in the order in which they were made.
pub type Themes { pub readonly list: List<Theme> = [], last_id: Int = no_theme }
  claim no_theme <= @last_id and every theme in @list { no_theme < theme.id <= @last_id }
  claim every theme in @list { is_allowed(theme.name) }
  claim every later in 0..@list.size {
    every earlier in 0..later {
      @list[earlier].id < @list[later].id
        and not is_same_name(@list[earlier].name, @list[later].name)
    }
  }

pub fn Themes.new() -> Themes {
  claim result.list.is_empty()

  Themes {}
}

pub fn is_same_name(a: Str, b: Str) -> Bool { words.name_key(a) == words.name_key(b) }

pub spec fn is_allowed(name: Str) -> Bool {
  not name.is_empty() and not is_same_name(name, no_theme_name) and not name.has(';')
}

// Returns the name that a theme would be given. `renamed` is the theme that's to have it, if any.
fn Themes.free_name(self, typed: Str, renamed: Int?) -> Text fails BadName {
  name = unicode.trim(typed)
  if name.is_empty() { fail BadName.blank }
  if is_same_name(name, no_theme_name) { fail BadName.reserved }
  if name.has(';') { fail BadName.semicolon }
  if @list.any(it => renamed != it.id and is_same_name(it.name, name)) { fail BadName.taken }
  name
}

// Returns the new theme's id.
pub fn Themes.make(edit self, typed: Str) -> Int fails BadName {
  spec name = unicode.trim(typed)
  claim succeeds == (is_allowed(name) and not old @list.any(it => is_same_name(it.name, name)))
  claim if fails { identical(self, old self) }
  claim if succeeds { identical(@list, old @list + [Theme { id: result, name }]) }

  @append(@free_name(typed, none))
}

// Returns the id of the theme with this name, which is made if there's none.
pub fn Themes.find_or_make(edit self, typed: Str) -> Int fails BadName {
  if @place_of(unicode.trim(typed)) is some(at) { @list[at].id } else { @make(typed) }
}

fn Themes.place_of(self, name: Str) -> Int? { @list.find_where(it => is_same_name(it.name, name)) }

fn Themes.append(edit self, name: Text) -> Int {
  @last_id += 1
  @list.push(Theme { id: @last_id, name })
  @last_id
}

pub fn Themes.rename(edit self, id: Int, typed: Str) fails BadName {
  claim if fails { identical(self, old self) }
  claim @list.size == old @list.size and every at, theme in old @list {
    name = if succeeds and theme.id == id { unicode.trim(typed) } else { theme.name[..] }
    identical(@list[at], Theme { ..theme, name })
  }

  free = @free_name(typed, id)
  at = @list.find_where(theme => theme.id == id) else return
  @list[at].name = free
}

pub fn Themes.delete(edit self, id: Int) {
  claim identical(@list, old @list.filter(theme => theme.id != id))

  @list.retain(theme => theme.id != id)
}

pub fn Themes.tag(edit self, id: Int, sentence: Str) {
  claim has_same_themes(self, old self)
  claim every at, theme in old @list {
    every key: Text {
      @list[at].tags.has(key)
        == (theme.tags.has(key) or (theme.id == id and key == words.sentence_key(sentence)))
    }
  }

  at = @list.find_where(theme => theme.id == id) else return
  _ = @list[at].tags.get_or_insert(words.sentence_key(sentence), sentence)
}

pub fn Themes.untag(edit self, id: Int, sentence: Str) {
  claim has_same_themes(self, old self)
  claim every at, theme in old @list {
    every key: Text {
      @list[at].tags.has(key)
        == (theme.tags.has(key) and not (theme.id == id and key == words.sentence_key(sentence)))
    }
  }

  at = @list.find_where(theme => theme.id == id) else return
  @list[at].tags.swap_remove(words.sentence_key(sentence))
}

// Adds another's themes and tags. A name that's already here means that theme.
pub fn Themes.add_all(edit self, other: Themes) {
  for theme in other.list {
    id = if @place_of(theme.name) is some(at) { @list[at].id } else { @append(theme.name) }
    for _, sentence in theme.tags { @tag(id, sentence) }
  }
}

spec fn has_same_themes(a: Themes, b: Themes) -> Bool {
  a.list.size == b.list.size
    and every at, theme in a.list { theme.id == b.list[at].id and theme.name == b.list[at].name }
}

// Whether they have the same names in the same order, on the same sentences.
pub fn Themes.is_same_as(self, other: Themes) -> Bool {
  if @list.size != other.list.size { return false }
  for at, mine in @list {
    theirs = other.list[at]
    if mine.name != theirs.name or mine.tags.size != theirs.tags.size { return false }
    if not mine.tags.all((key, _) => theirs.tags.has(key)) { return false }
  }

  true
}

pub fn Themes.tag_count(self) -> Int { @list.sum(theme => theme.tags.size) }

// Returns the ids of each tagged sentence's themes, by the sentence's key.
pub fn Themes.by_sentence(self) -> Map<Text, List<Int>> {
  var found = Map<Text, List<Int>>()
  for theme in @list {
    for key, _ in theme.tags { found.get_or_insert(key, []).push(theme.id) }
  }

  found
}

// Returns the name of one of the chart's bars.
pub fn Themes.name_of(self, id: Int) -> Text {
  if id == no_theme { return no_theme_name }
  @list.first_where(theme => theme.id == id)?.name else panic("a deleted theme has no bar")
}
