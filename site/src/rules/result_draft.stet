// A result as it's typed into its form.
import unicode
import ./experiment { Evidence, Experiment, Label }
import ./figure { Printed }
import ./mistake { Mistake }
import ./typed_runs { read_runs, write_runs }

pub data ResultDraft {
  method: Text = "",
  dataset: Text = "",
  metric: Text = "",
  source: Text = "",
  printed: Text = "",
  runs: Text = "",
}

pub fn ResultDraft.from(experiment: Experiment) -> ResultDraft {
  Label { method, dataset, metric, source } = experiment.label
  Evidence { printed, runs } = experiment.evidence
  ResultDraft { method, dataset, metric, source, printed: "{printed}", runs: write_runs(runs) }
}

pub fn ResultDraft.label(self) -> Label {
  if unicode.trim(@method).is_empty() { fail Mistake { message: "Name the method." } }
  Label {
    method: unicode.trim(@method),
    dataset: unicode.trim(@dataset),
    metric: unicode.trim(@metric),
    source: unicode.trim(@source),
  }
}

pub fn ResultDraft.evidence(self) -> Evidence {
  printed = Printed.read_pasted(@printed)
    else fail Mistake { message: "Write the printed number as in 76.30, 76.3 ± 0.2 or 3.2e-4." }
  Evidence { printed, runs: read_runs(@runs) }
}
