// Where the responses come from: the made-up consultation, or a file that's opened in its place.
import worker
import widgets/toasts
import ./dashboard
import ./rules/spreadsheet
import ./rules/study { Study }
import ./rules/submission { Submission }
import ./sample/sample

// This is none while the made-up responses are showing.
pub var file_name: Text? = none
pub var problem: Text? = none

task begin { open(none) }

// Opens a file, or for none, the made-up responses. A file that's refused changes nothing.
pub action open(file: File?) {
  restart if running

  @problem = none
  if file is some(chosen) {
    await open_file(chosen)
  } else {
    await show(sample.submissions(), none)
  }
}

fn open_file(file: File) {
  name = Files.name(file)
  text = await Files.read_text(file) else {
    @problem = "{name} wasn't opened. It isn't UTF-8 text. In Excel, save it as “CSV UTF-8”."
    return
  }

  sheet = spreadsheet.read(text) catch problem {
    @problem = "{name} wasn't opened. {problem.explain()}"
    return
  }

  await show(sheet.submissions, name)
  if sheet.unread_dates > 0 {
    dates = sheet.unread_dates.with_noun("date isn't", "dates aren't")
    toasts.show(
      "{dates} written like 2026-03-09. Look under “No date”.",
      kind: :warning,
      duration: 0s,
    )
  }
}

fn show(submissions: List<Submission>, file_name: Text?) {
  // Grouping a large file takes seconds, so it's done off the page's thread where that's possible.
  study = await worker.run(() => Study(submissions)) else Study(submissions)
  dashboard.show(study)
  @file_name = file_name
}

pub fn dismiss_problem() { @problem = none }
