// The study, which is saved in the browser. Other files can only change it by the functions here.
import page
import storage
import extra/undo
import widgets/toasts
import ./navigation
import ./rules/agenda
import ./rules/change { Change }
import ./rules/example { example_study, example_title }
import ./rules/reasons { news }
import ./rules/study { Refusal, Study, without_notes }
import ./rules/suggestions

const study_key = "study"

var history = undo.History<Study>.new(max_steps: 100)

// The experiment whose note was the last thing to change. Typing a note is one step to undo.
var noted_id: Int? = none

var outside_changes = 0

// Weeks of runs are at stake, and `:unsent` is the area that outlasts a browser's crash.
live saved =
  storage.slot(study_key, example_study(), area: :unsent, on.outside_change: hear_other_tab())

pub live current = @saved.value
pub live entries = agenda.entries(@current)
pub live queue = agenda.queue(@current)
pub live is_example = @current.paper.title == example_title
pub live can_undo = @history.can_undo()
pub live can_redo = @history.can_redo()

// Intervals take a while to work out, and what reads this isn't redone at each letter of a note.
pub live unnoted = without_notes(@current)
pub live standings = agenda.standings(@unnoted)
pub live suggested = suggestions.suggestions(@unnoted)

// Each saved text that the browser holds and that couldn't be read.
pub var unreadable: List<Text> = []

live other_tabs = storage.watch(study_key, on.outside_change: find_unreadable())

task keep_up_with_unreadable {
  restart on @saved.is_unreadable

  find_unreadable()
}

// The slot's next save moves such a text to "study.unread", and any later one to "study.unread.2"
// and so on.
fn find_unreadable() {
  var keys = Storage.keys(:unsent).filter(key => key.starts_with("{study_key}.unread"))
  if @saved.is_unreadable { keys.push(study_key) }
  @unreadable = []
  for key in keys {
    if Storage.get(:unsent, key) is some(text) and not @unreadable.has(text) {
      @unreadable.push(text)
    }
  }
}

task warn_if_unreadable {
  run while @saved.is_unreadable

  toasts.show(
    "The saved study couldn't be read, so this is the example. The Study menu can save it to a file.",
    kind: :error,
    duration: 0s,
  )
}

// Makes a change, and announces it with `done` and whatever it did to the claims. If the rules
// refuse it, this tells her why and returns false.
pub fn change(done: Str, wanted: Change) -> ignorable Bool {
  before = apply(wanted) else return false
  finish_step(done, before)
  true
}

// The study as a form found it. The count shows a change that another tab has since taken back.
pub type Snapshot { study: Study, outside_changes: Int }

pub fn snapshot() -> Snapshot {
  Snapshot { study: @current, outside_changes: @outside_changes }
}

// No rule relates the two studies, so app.stet limits who may call this. If the study has changed
// since `seen`, this tells her so and returns false.
pub fn replace_study(next: Study, seen: Snapshot, done: Str) -> Bool {
  has_heard_of_change = @outside_changes != seen.outside_changes
  var opened = copy next

  // The time tells two studies apart even if their tabs draw the same random numbers.
  opened.set_identity("{Clock.now().ms()}-{page.uuid()}")
  before = save(newest => {
    if has_heard_of_change or newest != seen.study { fail Refusal.outdated }
    newest = copy opened
  }) else return false

  finish_step(done, before)
  true
}

pub fn set_note(id: Int, note: Str) {
  before = apply(:set_note(id, note)) else return
  if @noted_id != id { @history.record(before) }
  @noted_id = id
}

pub fn step_back() {
  var restored = copy @current
  if @history.undo(edit restored) { restore(restored, "Undone.") }
}

pub fn step_forward() {
  var restored = copy @current
  if @history.redo(edit restored) { restore(restored, "Redone.") }
}

// This also turns to the result that changed, so that she sees what happened.
fn restore(restored: Study, done: Str) {
  before = copy @current
  outcome = save(newest => {
    if newest != before { fail Refusal.changed }
    newest = copy restored
    newest.skip_ids_of(before)
  })

  if outcome is none { return forget_history() }
  @noted_id = none
  announce(done, before)
  if @entries.first_where(it => before.experiments.get(it.id) != it.experiment) is some(changed) {
    navigation.turn_to(changed.id)
  }
}

fn apply(wanted: Change) -> Study? { save(newest => wanted.apply(edit newest)) }

// Returns the study as it was, or none if the change was refused.
fn save(make_change: pure fn(edit Study) fails Refusal) -> Study? {
  identity = copy @current.identity
  @saved.change(newest => {
    if newest.identity != identity { fail Refusal.changed }
    before = copy newest
    make_change(edit newest)
    before
  }) catch refusal {
    toasts.show(refusal.message, kind: :warning)
    return none
  }
}

fn finish_step(done: Str, before: Study) {
  announce(done, before)
  if before != @current { @history.record(before) }
  @noted_id = none
}

fn announce(done: Str, before: Study) {
  toasts.show(([Text(done)] + news(agenda.standings(before), @standings)).join(" "))
}

// Undo would erase that tab's work, so this ends the history.
fn hear_other_tab() {
  @outside_changes += 1
  forget_history()
}

fn forget_history() {
  @history.clear()
  @noted_id = none
}
