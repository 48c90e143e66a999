// The sentences that senders wrote themselves, quoted exactly.
import ../codebook
import ../dashboard
import ../rules/passages { Passage }
import ../rules/reading { Focus, Remark }
import ../rules/rewrite
import ./names
import ./stance_tag { StanceTag }
import ./tags { TaggedLetter, Tags }

const tabs: List<(Focus, Text)> = [
  (:everything, "All"), (:additions, "Added"), (:changes, "Changed"),
]

pub view RemarkList(
  rows: [Int],
  is_campaign: Bool,
  names_groups: Bool,
  edit focus: Focus,
  edit only_untagged: Bool,
) {
  // These are the letter that has the keyboard's focus, and the list that it was last seen in.
  var current: Int? = none
  var seen = List<Remark>()
  live wanted = if @only_untagged {
    reading.untagged(dashboard.study, codebook.themes, rows, @focus)
  } else {
    rows.list()
  }

  live remarks = reading.remarks(dashboard.study, @wanted, @focus)
  live times_sent = @remarks.sum(remark => remark.times_sent)

  task back_to_top {
    restart on dashboard.filters, @focus, @only_untagged

    Window.scroll("remarks", 0, 0)
  }

  // A tag can take its own letter off the list, and then the focus goes on to the next one.
  task keep_place {
    restart on @remarks, dashboard.open_row

    if dashboard.open_row is not none { return }
    before = replace(edit @seen, @remarks)
    row = @current else return
    @current = reading.resume_at(row, before, @remarks)
    if @current is some(next) and next != row {
      Window.reveal_row("remarks", "{next}")
      Window.focus("remark-{next}")
    }
  }

  <div class="own-words">
    <header>
      <h2>"In their own words"</h2>
      <small class="tally">
        {@remarks.size.with_noun("letter", "letters")}
        if @times_sent > @remarks.size { ", sent {@times_sent.with_commas()} times" }
      </small>
      <label class="end">
        <input type="checkbox" role="switch" checked={edit @only_untagged}/>
        "Untagged"
      </label>
      if is_campaign {
        <div class="segmented" role="group" aria-label="Sentences to quote">
          for (choice, label) in tabs key label {
            <button class="small" aria-pressed={@focus == choice} on.click={@focus = choice}>
              {label}
            </button>
          }
        </div>
      }
    </header>
    <div
      class="scroller"
      id="remarks"
      tabindex="0"
      role="region"
      aria-label="Quotations"
      on.focusout={if dashboard.open_row is none { @current = none }}
    >
      if @remarks.is_empty() {
        <p class="empty">
          if rows.is_empty() {
            "No submission passes these filters."
          } else if @only_untagged {
            "No untagged sentence of that kind is left in these letters."
          } else {
            "There's nothing of that kind to quote in these letters."
          }
        </p>
      }
      for remark in @remarks row_height 100 {
        <RemarkCard
          remark={remark}
          focus={@focus}
          names_group={names_groups}
          on.focusin={@current = remark.row}
        />
      }
    </div>
  </div>
}

view RemarkCard(remark: Remark, focus: Focus, names_group: Bool, ...figure) {
  letter = dashboard.study.letters[remark.row]
  entry = dashboard.study.entries[remark.row]

  <figure class="remark" id="remark-{remark.row}" tabindex="-1" ...>
    if entry.campaign is some(campaign) {
      for at, quote in reading.quotes(letter, focus) key at {
        <Quote quote={quote} campaign={campaign}/>
      }
    } else {
      <blockquote class="written">
        <TaggedLetter passages={letter.passages} marks_own_words={false}/>
      </blockquote>
    }
    <figcaption>
      <button
        class="link"
        data-tip="Read the whole letter"
        on.click={dashboard.open_letter(remark.row)}
      >
        {names.sender(letter.submission)}
      </button>
      <span>{dashboard.study.neighborhoods[entry.neighborhood]}</span>
      <span>{names.day(letter.submission.date)}</span>
      if remark.times_sent > 1 { <span>"Sent {remark.times_sent.with_commas()} times"</span> }
      if entry.campaign is none or names_group { <StanceTag stance={entry.stance}/> }
      if names_group and entry.campaign is not none {
        <span>{names.group_name(entry.campaign)}</span>
      }
    </figcaption>
  </figure>
}

// An added sentence is highlighted whole, and a changed one only where it differs.
view Quote(quote: Passage, campaign: Int) {
  if quote.role is :changed(at) {
    original = dashboard.study.campaigns[campaign].form[at].text
    <blockquote class="written">
      for index, part in rewrite.parts(quote.text, original) key index {
        if part.is_new { <mark>{part.text}</mark> } else { <span>{part.text}</span> }
      }
      <Tags sentence={quote.text}/>
    </blockquote>
    <p class="original">"In place of “{original}”"</p>
  } else {
    <blockquote class="written"><mark>{quote.text}</mark><Tags sentence={quote.text}/></blockquote>
  }
}
