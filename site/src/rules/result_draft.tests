import json
import ./agenda { entries }
import ./helpers { Spelling }
import ./markdown { markdown_of }
import ./study { Study }

test "any number keeps its digits from the form, through a save, to the report" (
  figure: Spelling,
  reach: Spelling?,
  runs: List<Spelling>,
) {
  printed = figure.text() + (reach.map(it => " ± {it.unsigned()}") else "")
  typed = ResultDraft { method: "Ours", printed, runs: runs.map(it => it.text()).join(", ") }
  var study = Study()
  study.add_experiment(typed.label(), typed.evidence())

  reloaded = json.decode<Study>(json.encode(study))
  expect reloaded == study
  expect entries(reloaded).map(it => ResultDraft.from(it.experiment)) == [typed]
  expect markdown_of(reloaded).contains("| Ours |  |  | {printed} | ")
}

test "a result's form keeps each part of its label" {
  typed = ResultDraft { method: " Ours", dataset: "Law ", metric: " F1", source: "Table 2 " }
  expect typed.label() == Label { method: "Ours", dataset: "Law", metric: "F1", source: "Table 2" }

  reopened = ResultDraft.from(Experiment(typed.label(), ResultDraft { printed: "1" }.evidence()))
  expect reopened.label() == typed.label()
}

test "a no-break space at the end of a name doesn't make it another result" {
  typed = ResultDraft { method: "Ours\u{a0}", dataset: "\u{a0}Law", metric: "F1\u{a0}" }
  expect typed.label() == Label { method: "Ours", dataset: "Law", metric: "F1" }
}
