// Finds the file's sentences that have a phrase, so that they can be tagged together.
import icons { Icon }
import widgets/menus
import ../codebook
import ../dashboard
import ./names
import ./tags { Tags }

pub view Finder() {
  var phrase = ""
  live found = dashboard.study.concordance.find(@phrase)

  task back_to_top {
    restart on @phrase

    Window.scroll("found", 0, 0)
  }

  <section class="panel finder">
    <header>
      <h2>"Find sentences"</h2><small>"in the whole file, whatever the filters"</small>
    </header>
    <div class="row">
      <input
        type="search"
        aria-label="Phrase to find"
        placeholder="A word or a phrase"
        value={edit @phrase}
      />
      <menus.Menu disabled={@found.is_empty()}>
        view label() { <Icon name={icons.tags}/> "Tag all" }
        for theme in codebook.themes.list {
          <menus.MenuItem on.click={codebook.tag(theme.id, @found.map(it => it.text[..]))}>
            {theme.name}
          </menus.MenuItem>
        }
        if codebook.themes.list.is_empty() {
          <menus.MenuItem disabled>"Make a theme first"</menus.MenuItem>
        }
      </menus.Menu>
    </div>
    <p class="outcome" role="status">
      if @phrase.is_blank() {
        "Whole words are matched, ignoring capitals and punctuation."
      } else if @found.is_empty() {
        "No sentence has those words in a row."
      } else {
        {@found.size.with_noun("sentence", "sentences")}
      }
    </p>
    <div class="scroller" id="found" tabindex="0" role="region" aria-label="Sentences found">
      for sentence in @found row_height 40 {
        <div class="found">
          <p class="written"><span>{sentence.text}</span><Tags sentence={sentence.text}/></p>
          <small>{names.counted(sentence.submissions, :submissions)}</small>
        </div>
      }
    </div>
  </section>
}
