// Where the responses come from: the made-up consultation, or a file that's opened in its place.
import worker
import widgets/toasts
import ./dashboard
import ./rules/spreadsheet
import ./rules/study { Study }
import ./rules/submission { Submission }
import ./sample/sample

// This is none while the made-up responses are showing.
pub var file_name: Text? = none
pub var problem: Text? = none
pub live is_loading = load.running

task begin { open_example() }

pub fn open_example() {
  open_file.stop()
  @problem = none
  load(sample.submissions(), none)
}

// A file that's refused changes nothing but the message.
pub action open_file(file: File) {
  restart if running

  // What's studied is all that was read from the file.
  claim before load(submissions, _) {
    any spreadsheet.read(_) returned sheet { sheet.submissions == submissions }
  }

  @problem = none
  name = Files.name(file)
  text = await Files.read_text(file) else {
    @problem = "{name} wasn't opened. It isn't UTF-8 text. In Excel, save it as “CSV UTF-8”."
    return
  }

  sheet = spreadsheet.read(text) catch problem {
    @problem = "{name} wasn't opened. {problem.explain()}"
    return
  }

  if sheet.unread_dates > 0 { warn_of_dates(sheet.unread_dates) }
  load(sheet.submissions, name)
}

fn warn_of_dates(count: Int) {
  dates = count.with_noun("date isn't", "dates aren't")
  toasts.show(
    "{dates} written like 2026-03-09. Look under “No date”.",
    kind: :warning,
    duration: 0s,
  )
}

action load(submissions: List<Submission>, file_name: Text?) {
  restart if running

  // Grouping a large file takes seconds, so it's done off the page's thread where that's possible.
  study = await worker.run(() => Study(submissions)) else Study(submissions)
  dashboard.show(study)
  @file_name = file_name
}

pub fn dismiss_problem() { @problem = none }
