// The table of every submission that passes the filters, including those that don't count as a
// voice of their own.
import browser
import fields
import icons { Icon }
import time { Date }
import unicode
import extra/data_table { Column, DataTable, Query }
import ../codebook
import ../dashboard
import ../rules/counting
import ../rules/report
import ../rules/study { Study }
import ../rules/submission { Stance }
import ../rules/voices { Voice }
import ./names
import ./stance_tag { StanceTag }

data Row {
  number: Int,
  sender: Text,
  date: Date?,
  neighborhood: Text,
  stance: Stance,
  group: Text,
  counted: Text,
  letter: Text,
  label: Text,  // This is the label that's being searched for, if the row shows it.
}

Row is fields.Fields

pub view Register() {
  var query = Query { page_size: 10 }
  live label = label_in(@query)

  // The table looks for each word by itself. So to find a label, it's given only `label` to look
  // in.
  live columns = [
    data_table.column("number", "No.", width: 72, also_shows: ["label"]),
    data_table.column("sender", "Sender", width: 170),
    data_table.column("date", "Date", width: 125),
    data_table.column("neighborhood", "Neighborhood", width: 140),
    data_table.column("stance", "Stance", width: 115),
    data_table.column("group", "Belongs to", width: 175),
    data_table.column("counted", "Counted", width: 130, searchable: false),
    data_table.column("letter", "Letter", sortable: false, width: 235),
  ].map(it => Column {
    ..it,
    searchable: it.searchable and (@label is none or it.field == "number"),
  })

  live rows = counting.rows(dashboard.study, dashboard.filters)
    .map(row => row_at(dashboard.study, dashboard.voice, row, @label))
  live table =
    data_table.table(@rows, row => "{row.number}", @columns, @query, on.query: @query = value)

  fn download() {
    text = report.write(
      dashboard.study,
      codebook.themes,
      @table.matching_rows().map(row => row.number - 1),
    )
    Files.download(File([text], "submissions.csv"))
  }

  <section class="panel" id="register">
    <header>
      <h2>"Every submission"</h2>
      <small>"that passes the filters, whether or not it counts as a voice of its own"</small>
    </header>
    <DataTable table={@table} label="Submissions" empty="No submission passes these filters.">
      view buttons() {
        <button disabled={@table.total == 0} on.click={download()}>
          <Icon name={icons.download}/>
          "Download these"
        </button>
      }
      view cell(row, field) {
        match field {
          "sender" => <button
            class="link"
            aria-label="Read submission {row.number}, from {row.sender}"
            on.click={dashboard.open_letter(row.number - 1)}
          >
            {row.sender}
          </button>
          "date" => "{names.day(row.date)}"
          "stance" => <StanceTag stance={row.stance}/>
          else => "{@table.cell_text(row, field)}"
        }
      }
    </DataTable>
  </section>
}

// Returns the search in lower case, if the whole of it is one of the table's own labels.
fn label_in(query: Query) -> Text? {
  search = unicode.words(query.search).join(" ").lower_ascii()
  is_campaign = search.strip_prefix("campaign ")?.parse_digits(10) is not none
  if is_campaign or search is "not stated" | "no date" | "by hand" { search } else { none }
}

fn shows(study: Study, row: Int, label: Str) -> Bool {
  letter = study.letters[row]
  match label {
    "not stated" => letter.submission.stance == :unstated
    "no date" => letter.submission.date is none
    "by hand" => letter.is_moved
    else => names.group_name(study.entries[row].campaign).lower_ascii() == label
  }
}

fn row_at(study: Study, voice: Voice, row: Int, label: Text?) -> Row {
  letter = study.letters[row]
  entry = study.entries[row]
  speaker = if voice == :people { letter.person_speaker } else { letter.text_speaker }
  written = unicode.trim(letter.submission.neighborhood)
  Row {
    number: row + 1,
    sender: names.sender(letter.submission),
    date: letter.submission.date,
    neighborhood: if written.is_empty() {
      study.neighborhoods[entry.neighborhood]
    } else {
      written
    },
    stance: entry.stance,
    group: names.home_name(study, row),
    counted: if entry.is_counted(voice) { "Yes" } else { "With no. {speaker + 1}" },
    letter: letter.submission.text,
    label: if label is some(wanted) and shows(study, row, wanted) { wanted } else { "" },
  }
}
