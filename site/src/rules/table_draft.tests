import ./experiment { Label }
import ./helpers { evidence_of, rte_study }

test "a table adds just the results that aren't entered yet" {
  draft = TableDraft { text: "M,RTE,Law\nOurs,12,60.00", metric: " accuracy", source: "Table 2 " }
  label = Label { method: "Ours", dataset: "Law", metric: "accuracy", source: "Table 2" }
  expect draft.new_experiments(rte_study(""))
    == [NewExperiment { label, evidence: evidence_of("60.00", "") }]
}
