// Where the responses come from: the made-up consultation, or a file that's opened in its place.
import worker
import ./dashboard
import ./rules/csv_file
import ./rules/file_warnings
import ./rules/response_file
import ./rules/study { Study }
import ./rules/submission { Submission }
import ./sample/sample

// This is none while the made-up responses are showing.
pub var file_name: Text? = none

// These are about the file that's showing, and stay as long as it does.
pub var warnings: List<Text> = []
pub var problem: Text? = none
pub live is_loading = load.running

task begin { open_example() }

pub fn open_example() {
  open_files.stop()
  @problem = none
  load(sample.submissions(), none, [])
}

// Takes all that was dropped or chosen. Whatever is refused changes nothing but the message.
pub action open_files(files: List<File>) {
  restart if running

  // What's studied is all that was read from the file.
  claim before load(submissions, _, _) {
    any response_file.read(_) returned responses { responses.submissions == submissions }
  }

  // No other file came with it, so the charts never show just a part of what was handed over.
  claim before load(_, _, _) { files.size == 1 }

  if files.size > 1 {
    @problem = "Those {files.size.with_commas()} files weren't opened. This page opens one file at "
      + "a time. To count them together, put their rows in one file."
    return
  }

  file = files.first() else return
  @problem = none
  name = Files.name(file)
  text = await Files.read_text(file) else {
    @problem = "{name} wasn't opened. {csv_file.not_utf8}"
    return
  }

  responses = response_file.read(text) catch problem {
    @problem = "{name} wasn't opened. {problem.explain()}"
    return
  }

  load(responses.submissions, name, file_warnings.of(responses))
}

action load(submissions: List<Submission>, file_name: Text?, warnings: List<Text>) {
  restart if running

  // Grouping a large file takes seconds, so it's done off the page's thread where that's possible.
  study = await worker.run(() => Study(submissions)) else Study(submissions)
  dashboard.show(study)
  @file_name = file_name
  @warnings = warnings
}

pub fn dismiss_problem() { @problem = none }
