// Saving the study to a file, and putting another in its place.
import browser
import widgets/toasts
import ./navigation
import ./notebook
import ./rules/example { example_study }
import ./rules/study { Paper, Study }
import ./rules/study_file { read_study, write_study }

// A study that's ready to open, once she has agreed to give up the present one.
pub var offered: Study? = none

pub fn download() {
  Files.download(File([write_study(notebook.current)], "study.json"))
}

pub fn download_unreadable(text: Str) { Files.download(File([text], "unreadable-study.json")) }

pub action open_file(file: File) {
  skip if running

  text = await Files.read_text(file) else ""
  @offered = read_study(text) catch mistake {
    toasts.show(mistake.message, kind: :warning)
    return
  }
}

pub fn open_example() { @offered = example_study() }

pub fn decline() { @offered = none }

pub fn accept() { switch_to(copy (@offered else return), "Opened the study.") }

pub fn start_new(paper: Paper) {
  var fresh = Study()
  fresh.paper = paper
  switch_to(fresh, "Started a new study.")
}

fn switch_to(next: Study, done: Str) {
  notebook.replace_study(next, done)
  navigation.start_over()
  @offered = none
}
