// The officer's themes and tags, which stay when another file is opened.
import ./rules/themes { BadName, Themes }

pub var themes = Themes()

pub fn make(name: Str) -> Int fails BadName { @themes.make(name) }

pub fn rename(id: Int, name: Str) fails BadName { @themes.rename(id, name) }

pub fn delete(id: Int) { @themes.delete(id) }
