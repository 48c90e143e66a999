// The table of every submission that passes the filters, including those that don't count as a
// voice of their own.
import browser
import fields
import icons { Icon }
import time { Date }
import unicode
import extra/data_table { DataTable, Query }
import ../codebook
import ../dashboard
import ../rules/calendar { no_date_label }
import ../rules/counting
import ../rules/report
import ../rules/study { Study }
import ../rules/submission { Stance }
import ../rules/tally { Filters }
import ../rules/voices { Voice }
import ./labels { Label }
import ./names
import ./stance_tag { StanceTag }

data Row {
  number: Int,
  sender: Text,
  date: Date?,
  date_label: Text,  // This is what's drawn in place of a date, if there's none.
  neighborhood: Text,
  stance: Stance,
  stance_label: Text,
  group: Text,
  counted: Text,
  letter: Text,
}

Row is fields.Fields

pub view Register() {
  var query = Query { page_size: 10 }
  live label = labels.read(@query.search)

  // For a label, the table is given just the rows that show it, but still looks for its words in
  // them. It reads a date and a stance as values, so it then needs what those two columns draw.
  live columns = [
    data_table.column("number", "No.", width: 72),
    data_table.column("sender", "Sender", width: 170),
    data_table.column("date", "Date", width: 125, also_shows: if_label(@label, "date_label")),
    data_table.column("neighborhood", "Neighborhood", width: 140),
    data_table.column("stance", "Stance", width: 115, also_shows: if_label(@label, "stance_label")),
    data_table.column("group", "Belongs to", width: 175),
    data_table.column("counted", "Counted", width: 130, searchable: false),
    data_table.column("letter", "Letter", sortable: false, width: 235),
  ]

  live rows = rows_for(dashboard.study, dashboard.voice, dashboard.filters, @label)
  live table =
    data_table.table(@rows, row => "{row.number}", @columns, @query, on.query: @query = value)

  fn download() {
    text = report.write(
      dashboard.study,
      codebook.themes,
      @table.matching_rows().map(row => row.number - 1),
    )
    Files.download(File([text], "submissions.csv"))
  }

  <section class="panel" id="register">
    <header>
      <h2>"Every submission"</h2>
      <small>"that passes the filters, whether or not it counts as a voice of its own"</small>
    </header>
    <DataTable table={@table} label="Submissions" empty="No submission passes these filters.">
      view buttons() {
        <button disabled={@table.total == 0} on.click={download()}>
          <Icon name={icons.download}/>
          "Download these"
        </button>
      }
      view cell(row, field) {
        match field {
          "sender" => <button
            class="link"
            aria-label="Read submission {row.number}, from {row.sender}"
            on.click={dashboard.open_letter(row.number - 1)}
          >
            {row.sender}
          </button>
          "date" => "{names.day(row.date)}"
          "stance" => <StanceTag stance={row.stance}/>
          else => "{@table.cell_text(row, field)}"
        }
      }
    </DataTable>
  </section>
}

fn if_label(label: Label?, field: Str) -> List<Text> {
  if label is none { [] } else { [field] }
}

fn rows_for(study: Study, voice: Voice, filters: Filters, label: Label?) -> List<Row> {
  var rows = counting.rows(study, filters)
  if label is some(wanted) { rows.retain(row => wanted.is_on(study, row)) }
  rows.map(row => row_at(study, voice, row))
}

fn row_at(study: Study, voice: Voice, row: Int) -> Row {
  letter = study.letters[row]
  entry = study.entries[row]
  speaker = if voice == :people { letter.person_speaker } else { letter.text_speaker }
  written = unicode.trim(letter.submission.neighborhood)
  Row {
    number: row + 1,
    sender: names.sender(letter.submission),
    date: letter.submission.date,
    date_label: if letter.submission.date is none { no_date_label } else { "" },
    neighborhood: if written.is_empty() {
      study.neighborhoods[entry.neighborhood]
    } else {
      written
    },
    stance: entry.stance,
    stance_label: entry.stance.label,
    group: names.home_name(study, row),
    counted: if entry.is_counted(voice) { "Yes" } else { "With no. {speaker + 1}" },
    letter: letter.submission.text,
  }
}
