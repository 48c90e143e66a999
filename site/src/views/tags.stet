// The button that tags a sentence, and the themes that it has.
import icons { Icon }
import widgets/menus
import ../codebook
import ../rules/passages { Passage }
import ../rules/words
import ./name_form { NameForm }

// This goes just after the sentence. The button comes first, so that it stays put as themes are
// ticked.
pub view Tags(sentence: Str) {
  live key = words.sentence_key(sentence)

  <span class="tags">
    <span class="joined">
      <menus.Popover
        class="plain tag-button"
        aria-label="Tag “{sentence}”"
        popup_label="Themes of this sentence"
        popup_class="tag-picker"
      >
        view label() { <Icon name={icons.tag}/> }
        <Picker sentence={sentence} sentence_key={@key}/>
      </menus.Popover>
    </span>
    for theme in codebook.themes.list {
      if theme.tags.has(@key) {
        <span class="badge primary">{theme.name}</span>
      }
    }
  </span>
}

view Picker(sentence: Str, sentence_key: Str) {
  for theme in codebook.themes.list {
    <label>
      <input
        type="checkbox"
        checked={theme.tags.has(sentence_key)}
        on.change={
          if checked {
            codebook.tag(theme.id, [sentence])
          } else {
            codebook.untag(theme.id, sentence)
          }
        }
      />
      {theme.name}
    </label>
  }
  <NameForm label="Or a new theme" verb="Make and tag" on.done={codebook.tag(value, [sentence])}/>
}

// A letter as it was written, with each sentence's tags after it.
pub view TaggedLetter(passages: [Passage], marks_own_words: Bool) {
  for at, passage in passages key at {
    if marks_own_words and passage.is_personal() {
      <mark>{passage.text}</mark>
    } else {
      <span>{passage.text}</span>
    }
    if passage.is_sentence() { <Tags sentence={passage.text}/> }
  }
}
