// The officer's themes, and the sentences that are tagged with each. They belong to no one file.
import unicode
import ./words

// The chart's last bar has this id and this name, so no theme may.
pub const no_theme = 0
pub const no_theme_name = "No theme"

// `tags` has each sentence by its key, spelled as it was when it was tagged.
pub data Theme { key id: Int, name: Text, tags: Map<Text, Text> = Map() }

pub table BadName | reason: Str {
  blank           | "A theme needs a name."
  taken           | "There's already a theme with that name."
  reserved        | "A theme can't be called “No theme”, which is the chart's last bar."
  semicolon       | "A theme's name can't have a semicolon, which separates themes in the download."
}

// The themes are in the order in which they were made.
pub type Themes { pub readonly list: List<Theme> = [], last_id: Int = no_theme }
  claim no_theme <= @last_id and every theme in @list { no_theme < theme.id <= @last_id }
  claim every theme in @list { is_allowed(theme.name) and theme.is_filed_by_key() }
  claim every later in 0..@list.size {
    every earlier in 0..later {
      @list[earlier].id < @list[later].id
        and not is_same_name(@list[earlier].name, @list[later].name)
    }
  }

pub fn Themes.new() -> Themes {
  claim result.list.is_empty()

  Themes {}
}

pub fn is_same_name(a: Str, b: Str) -> Bool { words.name_key(a) == words.name_key(b) }

pub spec fn is_allowed(name: Str) -> Bool {
  not name.is_empty() and not is_same_name(name, no_theme_name) and not name.has(';')
}

// Returns the name that a theme would be given. `renamed` is the theme that's to have it, if any.
fn Themes.free_name(self, typed: Str, renamed: Int?) -> Text fails BadName {
  name = unicode.trim(typed)
  if name.is_empty() { fail BadName.blank }
  if is_same_name(name, no_theme_name) { fail BadName.reserved }
  if name.has(';') { fail BadName.semicolon }
  if @list.any(it => renamed != it.id and is_same_name(it.name, name)) { fail BadName.taken }
  name
}

// Returns the new theme's id.
pub fn Themes.make(edit self, typed: Str) -> Int fails BadName {
  spec name = unicode.trim(typed)
  claim succeeds == (is_allowed(name) and not old @list.any(it => is_same_name(it.name, name)))
  claim if fails { identical(self, old self) }
  claim if succeeds { identical(@list, old @list + [Theme { id: result, name }]) }

  @append(@free_name(typed, none))
}

// Returns the id of the theme with this name, which is made if there's none.
pub fn Themes.find_or_make(edit self, typed: Str) -> Int fails BadName {
  spec wanted = words.name_key(unicode.trim(typed))
  claim if succeeds {
    any theme in @list { theme.id == result and words.name_key(theme.name) == wanted }
  }

  claim if succeeds {
    every name: Text { @has_name(name) == (old @has_name(name) or name == wanted) }
  }

  claim every name: Text {
    every key: Text { @names_tag(name, key) == old @names_tag(name, key) }
  }

  if @place_of(unicode.trim(typed)) is some(at) { @list[at].id } else { @make(typed) }
}

fn Themes.place_of(self, name: Str) -> Int? { @list.find_where(it => is_same_name(it.name, name)) }

fn Themes.append(edit self, name: Text) -> Int {
  proved require is_allowed(name) and not @list.any(it => is_same_name(it.name, name))

  @last_id += 1
  @list.push(Theme { id: @last_id, name })
  @last_id
}

pub fn Themes.rename(edit self, id: Int, typed: Str) fails BadName {
  spec wanted = unicode.trim(typed)
  spec is_taken = old @list.any(it => it.id != id and is_same_name(it.name, wanted))
  claim succeeds == (is_allowed(wanted) and not is_taken)
  claim if fails { identical(self, old self) }
  claim @list.size == old @list.size and every at, theme in old @list {
    name = if succeeds and theme.id == id { wanted } else { theme.name[..] }
    identical(@list[at], Theme { ..theme, name })
  }

  free = @free_name(typed, id)
  at = @list.find_where(theme => theme.id == id) else return
  @list[at].name = free
}

pub fn Themes.delete(edit self, id: Int) {
  claim identical(@list, old @list.filter(theme => theme.id != id))

  @list.retain(theme => theme.id != id)
}

pub fn Themes.tag(edit self, id: Int, sentence: Str) {
  claim @starts_with(old self) and @list.size == old @list.size
  claim every at, theme in old @list {
    every key: Text {
      @list[at].tags.has(key)
        == (theme.tags.has(key) or (theme.id == id and key == words.sentence_key(sentence)))
    }
  }

  at = @list.find_where(theme => theme.id == id) else return
  _ = @list[at].tags.get_or_insert(words.sentence_key(sentence), sentence)
}

pub fn Themes.untag(edit self, id: Int, sentence: Str) {
  claim @starts_with(old self) and @list.size == old @list.size
  claim every at, theme in old @list {
    every key: Text {
      @list[at].tags.has(key)
        == (theme.tags.has(key) and not (theme.id == id and key == words.sentence_key(sentence)))
    }
  }

  at = @list.find_where(theme => theme.id == id) else return
  @list[at].tags.swap_remove(words.sentence_key(sentence))
}

// Adds another's themes and tags. A name that's already here means that theme.
pub fn Themes.add_all(edit self, other: Themes) {
  claim @starts_with(old self)
  claim every name: Text {
    @has_name(name) == (old @has_name(name) or other.has_name(name))
  }

  claim every name: Text {
    every key: Text {
      @names_tag(name, key) == (old @names_tag(name, key) or other.names_tag(name, key))
    }
  }

  for at, theme in other.list {
    invariant every name: Text {
      @has_name(name) == (old @has_name(name) or is_named(other.list[..at], name))
    }

    invariant every name: Text {
      every key: Text {
        @names_tag(name, key)
          == (old @names_tag(name, key) or is_tagged(other.list[..at], name, key))
      }
    }

    @add(theme)
  }
}

fn Themes.add(edit self, theme: Theme) {
  proved require is_allowed(theme.name) and theme.is_filed_by_key()
  claim @starts_with(old self)
  claim every name: Text {
    @has_name(name) == (old @has_name(name) or words.name_key(theme.name) == name)
  }

  claim every name: Text {
    every key: Text {
      @names_tag(name, key)
        == (old @names_tag(name, key)
          or (words.name_key(theme.name) == name and theme.tags.has(key)))
    }
  }

  if @place_of(theme.name) is none { _ = @append(theme.name) }
  at = @place_of(theme.name) else panic("it was just made")
  add_tags(edit @list[at].tags, theme.tags)
}

fn add_tags(edit tags: Map<Text, Text>, more: Map<Text, Text>) {
  claim every key: Text {
    tags.get(key) == if old tags.has(key) { old tags.get(key) } else { more.get(key) }
  }

  for key, sentence in more { _ = tags.get_or_insert(key, sentence) }
}

// Whether the other's themes come first here, in their order and with their spelling.
pub spec fn Themes.starts_with(self, other: Themes) -> Bool {
  @list.size >= other.list.size
    and every at, theme in other.list { @list[at].id == theme.id and @list[at].name == theme.name }
}

// Here and in `names_tag`, a name is given by its key.
pub spec fn Themes.has_name(self, name: Str) -> Bool { is_named(@list, name) }

spec fn is_named(list: [Theme], name: Str) -> Bool {
  opaque

  any theme in list { words.name_key(theme.name) == name }
}

// Whether the theme with this name is on the sentence with this key.
pub spec fn Themes.names_tag(self, name: Str, key: Str) -> Bool { is_tagged(@list, name, key) }

spec fn is_tagged(list: [Theme], name: Str, key: Str) -> Bool {
  opaque

  any theme in list { words.name_key(theme.name) == name and theme.tags.has(key) }
}

spec fn Theme.is_filed_by_key(self) -> Bool {
  every key, sentence in @tags { key == words.sentence_key(sentence) }
}

// Whether the theme with this id is on the sentence with this key.
pub spec fn Themes.has_tag(self, id: Int, key: Str) -> Bool {
  any theme in @list { theme.id == id and theme.tags.has(key) }
}

// Whether they have the same names in the same order, on the same sentences.
pub fn Themes.is_same_as(self, other: Themes) -> Bool {
  if @list.size != other.list.size { return false }
  for at, mine in @list {
    theirs = other.list[at]
    if mine.name != theirs.name or mine.tags.size != theirs.tags.size { return false }
    if not mine.tags.all((key, _) => theirs.tags.has(key)) { return false }
  }

  true
}

pub fn Themes.tag_count(self) -> Int { @list.sum(theme => theme.tags.size) }

// Returns the ids of each tagged sentence's themes, by the sentence's key.
pub fn Themes.by_sentence(self) -> Map<Text, List<Int>> {
  claim every key: Text {
    every id: Int { is_under(result, key, id) == @has_tag(id, key) }
  }

  claim every key: Text {
    result.has(key) == any theme in @list { theme.tags.has(key) }
  }

  var found = Map<Text, List<Int>>()
  for at, theme in @list {
    invariant every key: Text {
      every id: Int {
        is_under(found, key, id) == any done in @list[..at] { done.id == id and done.tags.has(key) }
      }
    }

    file_under_sentences(edit found, theme)
  }

  found
}

fn file_under_sentences(edit found: Map<Text, List<Int>>, theme: Theme) {
  claim every key: Text {
    found.has(key) == (old found.has(key) or theme.tags.has(key))
  }

  claim every key: Text {
    every id: Int {
      is_under(found, key, id)
        == (is_under(old found, key, id) or (id == theme.id and theme.tags.has(key)))
    }
  }

  for sentence, _ in theme.tags {
    invariant every key: Text {
      is_done = theme.tags.has(key) and not _rest.has(key)
      found.has(key) == (old found.has(key) or is_done) and every id: Int {
        is_under(found, key, id) == (is_under(old found, key, id) or (id == theme.id and is_done))
      }
    }

    found.get_or_insert(sentence, []).push(theme.id)
  }
}

spec fn is_under(found: Map<Text, List<Int>>, key: Str, id: Int) -> Bool {
  found.get(key) is some(ids) and ids.has(id)
}

// Returns the name of one of the chart's bars.
pub fn Themes.name_of(self, id: Int) -> Text {
  if id == no_theme { return no_theme_name }
  @list.first_where(theme => theme.id == id)?.name else panic("a deleted theme has no bar")
}
