import ./example { example_study }
import ./experiment { Evidence, Experiment, Label, Verdict }
import ./helpers { answer, evidence_of, numbers, rte_study }

// Some of these differ only in their digits, or in where one number ends and the next begins.
type Choice = Int where 0 <= it <= 3
data Numbers { printed: Choice, runs: List<Choice> }

fn Numbers.evidence(self) -> Evidence {
  runs = @runs.map(it => ["1", "11", "1.0", "2"][it])
  evidence_of(["1", "1.0", "11", "1 ± 1"][@printed], runs.join(" "))
}

fn in_file(evidence: Evidence) -> Text {
  runs = evidence.runs.map(run => "{run}")
  "\"printed\":\"{evidence.printed}\",\"runs\":{json.encode(runs)}"
}

test "editing a file's numbers does just what correcting them on the page does" (
  judged: Numbers,
  verdict: Verdict?,
  is_rerun: Bool,
  edited: Numbers?,
) {
  var study = example_study()
  id = study.add_experiment(Label { method: "Ours" }, judged.evidence())
  if verdict is some(given) and (given is :needs_runs(_) | :cant_run or judged.runs.size > 0) {
    answer(edit study, id, given)
  }

  if is_rerun { study.add_runs(id, numbers("2")) }
  saved = copy (study.experiments.get(id) else panic("it was just added"))
  evidence = edited?.evidence() else saved.evidence
  file = write_study(study).replace(in_file(saved.evidence), in_file(evidence))

  study.correct_experiment(id, saved.label, evidence, saved)
  expect read_study(file) == study
}

test "a result that's in a file twice is named, whatever its copy's id, capitals and source" {
  label = Label { method: each("Ours", "oURS"), dataset: "rte", metric: "Accuracy", source: "p. 2" }
  copied = json.encode(Experiment(label, evidence_of("50", "")))
  file = write_study(rte_study("70.0", verdict: :matches))
    .replace(`]],"conclusions"`, "],[{each(0, 1, 2, 3, 99)},{copied}]],\"conclusions\"")
  expect read_study(file) fails Mistake { message: "That file has Ours on RTE (accuracy) twice." }
}

// As files were written before they recorded what was judged.
const older_file = `{"paper":{"title":"","citation":"","rerun_by":""},"experiments":[[1,{"label":`
  + `{"method":"Ours","dataset":"RTE","metric":"accuracy","source":""},"note":"","evidence":`
  + `{"printed":"71.2","runs":["70.0","70.4"]},"verdict":"matches"}]],"conclusions":[[2,`
  + `{"statement":"It gets 71.","comparisons":[{"left":1,"relation":"at_least","right":`
  + `{"number":"71"}}]}]],"next_id":3}`

test "an older file keeps its verdicts" {
  expect read_study(older_file) == rte_study("70.0 70.4", verdict: :matches)
}

test "a file's digest is written as it has been, so that saved verdicts go on standing" {
  digest = "d2b4a515d1cffc428a61a0062b2e4dc1ecc8dc5582b2510713ec80d3b53c3c35"
  judged = "\"judged\":[[1,\{\"run_count\":2,\"digest\":\"{digest}\"\}]]"
  expect write_study(read_study(older_file))
    == older_file.replace(`}]],"next_id":3`, ",\"basis\":\"means\"\}]],\"next_id\":3,{judged}")
}

test "a verdict that's typed into a file doesn't stand" {
  file = write_study(rte_study("75")).replace(`["75"]}`, `["75"]},"verdict":"matches"`)
  expect read_study(file).experiments.get(1)?.stage() == :reopened
}

test "a file that isn't a whole study is refused" {
  (from, to) = each(
    (`"left":1`, `"left":9`),
    (`"next_id":3`, `"next_id":2`),
    (`"70.0","70.4"`, ""),
    (`"experiments":[`, `"experiments":[[1,{"label":{"method":"B"},"evidence":{"printed":"1"}}],`),
    (`"experiments":[`, `"experiments":[[3,{"label":{"method":"B"},"evidence":{"printed":"1"}}],`),
  )
  expect read_study(older_file.replace(from, to)) fails Mistake {
    message: "That file isn't a study that this page saved.",
  }
}
