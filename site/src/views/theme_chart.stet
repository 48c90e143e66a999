// The chart of themes, which is also where they're made, renamed and deleted.
import icons { Icon }
import widgets/dialog
import widgets/menus
import ../codebook
import ../dashboard
import ../rules/tally { Filters }
import ../rules/themes { Theme, no_theme }
import ./bar_chart { BarRow }
import ./name_form { NameForm }
import ./names
import ./stance_bar
import ./theme_keeping { ThemeKeeping }

pub view ThemeChart() {
  live ids = codebook.themes.list.map(theme => theme.id) + [no_theme]
  live bars = tally.theme_bars(dashboard.study.entries, dashboard.voice, dashboard.filters, @ids)
  live sent = tally.theme_bars(dashboard.study.entries, :submissions, dashboard.filters, @ids)
  live longest = stance_bar.longest(@bars, @sent)
  live others = Filters { ..dashboard.filters, themes: [] }
  live total = tally.split(dashboard.study.entries, dashboard.voice, @others).total()

  <section class="panel" data-chart="theme" tabindex="-1">
    <header><h2>"Themes"</h2><small>{names.unit(dashboard.voice)}</small></header>
    for at, id in @ids key id {
      is_chosen = dashboard.filters.themes.has(id)
      <div class="theme">
        <BarRow
          label={codebook.themes.name_of(id)}
          split={@bars[at]}
          submissions={@sent[at].total()}
          longest={@longest}
          total={@total}
          is_chosen={is_chosen}
          is_faded={not is_chosen and not dashboard.filters.themes.is_empty()}
          on.press={dashboard.toggle_theme(id)}
        />
        if codebook.themes.list.get(at) is some(theme) { <ThemeMenu key={id} theme={theme}/> }
      </div>
    }
    <p class="note">
      if codebook.themes.list.is_empty() { "Make a theme, and tag sentences with it. " }
      "The bars overlap, since one voice can raise several themes."
    </p>
    <NameForm label="New theme" verb="Make"/>
    <ThemeKeeping/>
  </section>
}

view ThemeMenu(theme: Theme) {
  var is_renaming = false

  <menus.Menu class="ghost icon small" aria-label="Rename or delete {theme.name}">
    view label() { <Icon name={icons.ellipsis}/> }
    <menus.MenuItem on.click={@is_renaming = true}>"Rename"</menus.MenuItem>
    <menus.MenuItem on.click={ask_to_delete(theme)}>"Delete"</menus.MenuItem>
  </menus.Menu>
  if @is_renaming {
    <dialog.Dialog aria-label="Rename {theme.name}" on.close={@is_renaming = false}>
      <h2>"Rename “{theme.name}”"</h2>
      <NameForm label="New name" verb="Rename" renamed={theme.id} on.done={@is_renaming = false}>
        <button type="button" class="ghost" on.click={@is_renaming = false}>"Cancel"</button>
      </NameForm>
    </dialog.Dialog>
  }
}

action ask_to_delete(theme: Theme) {
  skip if running

  detail = "It's on {theme.tags.size.with_noun("sentence", "sentences")}. This can't be undone."
  question = "Delete “{theme.name}”?"
  if await dialog.confirm(question, detail: detail, accept: "Delete", is_destructive: true) {
    dashboard.delete_theme(theme.id)
  }
}
