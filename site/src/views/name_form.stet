// A field that makes a theme or renames one, and says why if the name is refused.
import page
import ../codebook
import ../rules/themes { BadName }

// `renamed` and what `on.done` is given are a theme's id. `children` are any other buttons.
pub view NameForm(label: Str, verb: Str, renamed: Int? = none, on.done: Int, children: view()) {
  var id = page.uuid()
  var typed = renamed.map(theme => codebook.themes.name_of(theme)) else ""
  var refusal: BadName? = none

  fn apply() -> Int fails BadName {
    theme = renamed else return codebook.make(@typed)
    codebook.rename(theme, @typed)
    theme
  }

  fn submit() {
    named = apply() catch bad {
      @refusal = bad
      return
    }

    @typed = ""
    @refusal = none
    on.done(named)
  }

  <form class="name-form" on.submit={submit()}>
    <input
      aria-label={label}
      placeholder={label}
      autocomplete="off"
      aria-invalid={@refusal is not none}
      aria-describedby="refusal-{@id}"
      value={edit @typed}
      on.input={@refusal = none}
    />
    <button>{verb}</button>
    children()
    if @refusal is some(bad) {
      <small class="danger" id="refusal-{@id}" role="alert">{bad.reason}</small>
    }
  </form>
}
