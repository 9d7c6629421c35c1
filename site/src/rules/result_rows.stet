// Each result as a row of a table.
import fields
import ./agenda { Entry }
import ./experiment { Stage }
import ./spread { spread_of }

pub data ResultRow {
  id: Int,
  method: Text,
  dataset: Text,
  metric: Text,
  printed: Text,
  mean: Text,
  deviation: Text,
  runs: Int,
  stage: Stage,
}

pub ResultRow is fields.Fields

pub fn row_for(entry: Entry) -> ResultRow {
  (label, evidence) = (entry.experiment.label, entry.experiment.evidence)
  found = spread_of(evidence.runs)
  ResultRow {
    id: entry.id,
    method: label.method,
    dataset: label.dataset,
    metric: label.metric,
    printed: "{evidence.printed}",
    mean: found?.mean_text(evidence.printed.figure) else "–",
    deviation: found?.deviation_text(evidence.printed.figure) else "–",
    runs: evidence.runs.size,
    stage: entry.experiment.stage(),
  }
}
