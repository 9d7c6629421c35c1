// The study, which is saved in the browser. Other files can only change it by the functions here.
import storage
import widgets/toasts
import ./rules/agenda
import ./rules/example { example_study }
import ./rules/reasons { news }
import ./rules/study { Refusal, Study }

// Weeks of runs are at stake, and `:unsent` is the area that outlasts a browser's crash.
live saved = storage.slot("study", example_study(), area: :unsent)

pub live current = @saved.value
pub live entries = agenda.entries(@current)
pub live queue = agenda.queue(@current)
pub live standings = agenda.standings(@current)

// Makes a change, and announces it with `done` and whatever it did to the claims. If the rules
// refuse it, this tells her why and returns false.
pub fn change(done: Str, make_change: pure fn(edit Study) fails Refusal) -> ignorable Bool {
  before = copy @standings
  if not save(make_change) { return false }
  toasts.show(([Text(done)] + news(before, @standings)).join(" "))
  true
}

pub fn set_note(id: Int, note: Str) { _ = save(it => it.set_note(id, note)) }

fn save(make_change: pure fn(edit Study) fails Refusal) -> Bool {
  @saved.change(make_change) catch refusal {
    toasts.show(refusal.message, kind: :warning)
    return false
  }

  true
}
