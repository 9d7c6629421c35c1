// The result that's in front of her, and what she can do with it.
import ./navigation
import ./notebook
import ./rules/agenda { next_after }
import ./rules/change { NewRuns }
import ./rules/experiment { RunCount, Verdict }
import ./rules/typed_runs { read_runs }
import ./rules/wording { title_of, verdict_text }

pub live shown =
  notebook.entries.first_where(it => it.id == navigation.chosen_id) else notebook.queue.first()

pub live suggestion = notebook.suggested.first_where(it => it.id == @shown?.id)

// The count that she last typed carries over to the next result, unless that has a suggestion.
var typed_count = "3"
var has_typed_here = false

// What's under "Needs more runs", and the verdict that it makes if it's a count.
pub live runs_wanted: Text = if @suggestion is some(it) and not @has_typed_here {
  "{it.runs}"
} else {
  @typed_count
}

pub live request = RunCount.of(@runs_wanted.to_int() else 0).map(count => Verdict.needs_runs(count))

// Runs that she has typed but not added, by their study's identity and their experiment's id.
var unadded = Map<(Text, Int), Text>()

pub live new_runs: Text = if @shown is some(entry) {
  @unadded.get(key_for(entry.id)) else ""
} else {
  ""
}

pub live is_adding_runs = not @new_runs.is_blank()

fn key_for(id: Int) -> (Text, Int) { (notebook.current.identity, id) }

pub fn want_runs(typed: Str) { (@typed_count, @has_typed_here) = (typed, true) }

pub fn start_at_suggestion() { @has_typed_here = false }

pub fn allows(verdict: Verdict) -> Bool {
  entry = @shown else return false
  not @is_adding_runs and entry.experiment.can_be_given(verdict)
}

pub fn judge(verdict: Verdict) {
  if not allows(verdict) { return }
  entry = copy (@shown else return)
  next = next_after(notebook.queue, entry.id)
  done = "{title_of(entry.experiment.label)} {verdict_text(verdict)}."
  if notebook.change(done, :judge(entry.id, verdict, entry.experiment.evidence)) { move_on(next) }
}

pub fn skip() {
  entry = @shown else return
  move_on(next_after(notebook.queue, entry.id))
}

// On a phone, she has scrolled past the heading to reach the buttons.
fn move_on(next: Int?) {
  navigation.turn_to(next)
  Window.scroll_into_view("result-title")
}

pub fn type_runs(text: Str) {
  id = (@shown else return).id
  @unadded[key_for(id)] = text

  // The front of the queue can change, and she has to stay with the result that she's typing for.
  navigation.turn_to(id)
}

pub fn add_typed_runs() {
  id = (@shown else return).id
  runs = read_runs(@new_runs)
  done = "Added {runs.size.with_noun("run", "runs")}."
  if notebook.change(done, :add_runs([NewRuns { id, runs }])) { @unadded[key_for(id)] = "" }
}

pub fn write_note(note: Str) {
  id = (@shown else return).id
  notebook.set_note(id, note)
  navigation.turn_to(id)
}
