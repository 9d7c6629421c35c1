// Saving the study to a file, and putting another in its place.
import browser
import widgets/toasts
import ./navigation
import ./notebook { Snapshot }
import ./rules/example { example_study }
import ./rules/study { Paper, Study }
import ./rules/study_file { read_study, write_study }

// A study that's ready to open, once she has agreed to give up the one that she has `seen`.
pub data Offer { study: Study, seen: Snapshot }

pub var offered: Offer? = none

pub fn download() {
  Files.download(File([write_study(notebook.current)], "study.json"))
}

pub fn download_unreadable(text: Str) { Files.download(File([text], "unreadable-study.json")) }

pub action open_file(file: File) {
  skip if running

  text = await Files.read_text(file) else ""
  study = read_study(text) catch mistake {
    toasts.show(mistake.message, kind: :warning)
    return
  }

  offer(study)
}

pub fn open_example() { offer(example_study()) }

fn offer(study: Study) { @offered = Offer { study, seen: notebook.snapshot() } }

pub fn decline() { @offered = none }

pub fn accept() {
  chosen = copy (@offered else return)
  _ = switch_to(chosen.study, chosen.seen, "Opened the study.")
}

pub fn start_new(paper: Paper, seen: Snapshot) -> Bool {
  var fresh = Study()
  fresh.paper = paper
  switch_to(fresh, seen, "Started a new study.")
}

// Returns false if it's refused, and the form then stays open.
fn switch_to(next: Study, seen: Snapshot, done: Str) -> Bool {
  if not notebook.replace_study(next, seen, done) { return false }
  navigation.start_over()
  @offered = none
  true
}
