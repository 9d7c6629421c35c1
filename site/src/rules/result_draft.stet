// A result as it's typed into its form.
import ./experiment { Evidence, Experiment, Label }
import ./figure { Printed }
import ./typed_runs { Mistake, read_runs, write_runs }

pub data ResultDraft {
  method: Text = "",
  dataset: Text = "",
  metric: Text = "",
  source: Text = "",
  printed: Text = "",
  runs: Text = "",
}

pub fn ResultDraft.from(experiment: Experiment) -> ResultDraft {
  Label { method, dataset, metric, source } = experiment.label
  Evidence { printed, runs } = experiment.evidence
  ResultDraft { method, dataset, metric, source, printed: "{printed}", runs: write_runs(runs) }
}

pub fn ResultDraft.label(self) -> Label {
  if @method.is_blank() { fail Mistake { message: "Name the method." } }
  Label {
    method: @method.trim(),
    dataset: @dataset.trim(),
    metric: @metric.trim(),
    source: @source.trim(),
  }
}

pub fn ResultDraft.evidence(self) -> Evidence {
  printed = Printed.read(@printed)
    else fail Mistake { message: "Write the printed number as in 76.30, 76.3 ± 0.2 or 3.2e-4." }
  Evidence { printed, runs: read_runs(@runs) }
}
