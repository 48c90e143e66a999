// A campaign's common wording, with what became of each sentence in the letters that are showing.
import ../dashboard
import ../rules/form_letter { Sentence }
import ../rules/reading { Focus }
import ../rules/tally
import ./names
import ./tags { Tags }

pub view CommonWording(form: [Sentence], rows: [Int], edit focus: Focus) {
  var seen = form.list()
  live makeup = reading.makeup(dashboard.study, rows)

  // A move can put a sentence into the common wording or take one out, which renumbers the rest.
  task follow_sentence {
    restart on form

    @focus = @focus.following(replace(edit @seen, form), form)
  }

  <p class="summary">
    "Of {names.counted(rows.size, :submissions)}, "
    <mark>"{@makeup.personal.with_commas()} added or changed something"</mark>
    "."
  </p>
  <h3 class="eyebrow">"The common wording"</h3>
  if form.is_empty() {
    <p class="muted">
      "No whole sentence is shared by most of the senders, so each letter is quoted in full."
    </p>
  }
  <ol class="wording">
    for at, sentence in form key at {
      fate = reading.fate(dashboard.study, rows, at)
      is_focused = @focus == :rewrites_of(at)
      <li class.focused={is_focused}>
        <p class="written"><span>{sentence.text}</span><Tags sentence={sentence.text}/></p>
        if fate.kept < rows.size {
          <small class="fate">
            <span>"{tally.percent(fate.kept, rows.size)} kept it"</span>
            if fate.left_out > 0 { <span>"{fate.left_out.with_commas()} left it out"</span> }
            if fate.changed > 0 {
              <button
                class="link"
                aria-pressed={is_focused}
                on.click={@focus = if is_focused { :everything } else { :rewrites_of(at) }}
              >
                "{fate.changed.with_commas()} changed it"
              </button>
            }
          </small>
        }
      </li>
    }
  </ol>
}
