// The keyboard shortcuts.
import widgets/shortcuts { Command }
import ./judging
import ./navigation
import ./notebook

type Action = matches | differs | needs_runs | cant_run | skip | add_runs | undo | redo

const at_the_queue: List<Command<Action>> = [
  Command { id: :matches, label: "Matches", keys: "m" },
  Command { id: :differs, label: "Differs", keys: "d" },
  Command { id: :needs_runs, label: "Needs more runs", keys: "n" },
  Command { id: :cant_run, label: "Can't run", keys: "c" },
  Command { id: :skip, label: "Skip for now", keys: "s" },
  Command { id: :add_runs, label: "Add runs", keys: "a" },
]

const anywhere: List<Command<Action>> = [
  Command { id: :undo, label: "Undo", keys: "mod+z" },
  Command { id: :redo, label: "Redo", keys: "mod+shift+z" },
]

var listener = shortcuts.Listener()

pub fn press(key: KeyEvent) {
  // A key that's held down would judge the whole queue unseen.
  if key.repeat { return }
  available = if navigation.screen == :queue { at_the_queue + anywhere } else { anywhere }
  chosen = @listener.press(key, available) else return
  match chosen {
    :matches => judging.judge(:matches)
    :differs => judging.judge(:differs)
    :needs_runs => judging.judge(judging.request else return)
    :cant_run => judging.judge(:cant_run)
    :skip => judging.skip()
    :add_runs => Window.focus("new-runs")
    :undo => notebook.step_back()
    :redo => notebook.step_forward()
  }
}
