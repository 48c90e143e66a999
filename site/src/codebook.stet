// The officer's themes and tags, which stay when another file is opened.
import browser
import router
import ./rules/csv_file
import ./rules/theme_file
import ./rules/themes { BadName, Themes }

pub var themes = Themes()

// These are the themes as a file has them. The browser itself keeps nothing.
var saved = Themes()
pub live has_unsaved_changes = not @themes.is_same_as(@saved)

// These say how the last load went.
pub var loaded: Text? = none
pub var problem: Text? = none

task ask_before_losing_changes {
  run while @has_unsaved_changes

  await router.ask_before_leaving("Leave without saving your themes?")
}

pub fn make(name: Str) -> Int fails BadName { @themes.make(name) }

pub fn rename(id: Int, name: Str) fails BadName { @themes.rename(id, name) }

pub fn delete(id: Int) { @themes.delete(id) }

pub fn tag(id: Int, sentences: [Str]) {
  for sentence in sentences { @themes.tag(id, sentence) }
}

pub fn untag(id: Int, sentence: Str) { @themes.untag(id, sentence) }

pub fn save() {
  Files.download(File([theme_file.write(@themes)], "themes.csv"))
  @saved = @themes
}

pub action load(file: File) {
  queue if running

  (@loaded, @problem) = (none, none)
  name = Files.name(file)
  text = await Files.read_text(file) else {
    @problem = "{name} wasn't loaded. {csv_file.not_utf8}"
    return
  }

  found = theme_file.read(text) catch problem {
    @problem = "{name} wasn't loaded. {problem.explain()}"
    return
  }

  (themes_before, tags_before) = (@themes.list.size, @themes.tag_count())
  @themes.add_all(found)
  if @themes.is_same_as(found) { @saved = found }
  new_themes = (@themes.list.size - themes_before).with_noun("theme", "themes")
  new_tags = (@themes.tag_count() - tags_before).with_noun("tag", "tags")
  @loaded = "{name} added {new_themes} and {new_tags}."
}

pub fn dismiss_problem() { @problem = none }
