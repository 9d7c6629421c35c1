// The result that's in front of her, and what she can do with it.
import ./navigation
import ./notebook
import ./rules/agenda { next_after }
import ./rules/experiment { RunCount, Verdict }
import ./rules/wording { title_of, verdict_text }

pub live shown =
  notebook.entries.first_where(it => it.id == navigation.chosen_id) else notebook.queue.first()

// What's typed under "Needs more runs", and the verdict that it makes if it's a count.
pub var runs_wanted = "3"
pub live request = RunCount.of(@runs_wanted.to_int() else 0).map(count => Verdict.needs_runs(count))

pub fn want_runs(typed: Str) { @runs_wanted = typed }

pub fn judge(verdict: Verdict) {
  entry = copy (@shown else return)
  next = next_after(notebook.queue, entry.id)
  done = "{title_of(entry.experiment.label)} {verdict_text(verdict)}."
  if notebook.change(done, it => it.judge(entry.id, verdict, entry.experiment.evidence)) {
    navigation.turn_to(next)
  }
}

pub fn skip() {
  entry = @shown else return
  navigation.turn_to(next_after(notebook.queue, entry.id))
}
