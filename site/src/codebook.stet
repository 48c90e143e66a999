// The officer's themes and tags, which stay when another file is opened.
import ./rules/themes { BadName, Themes }

pub var themes = Themes()

pub fn make(name: Str) -> Int fails BadName { @themes.make(name) }

pub fn rename(id: Int, name: Str) fails BadName { @themes.rename(id, name) }

pub fn delete(id: Int) { @themes.delete(id) }

pub fn tag(id: Int, sentences: [Str]) {
  for sentence in sentences { @themes.tag(id, sentence) }
}

pub fn untag(id: Int, sentence: Str) { @themes.untag(id, sentence) }
