import ./helpers { evidence_of, numbers }

fn judged(verdict: Verdict) -> Experiment {
  var experiment = Experiment(Label { method: "Ours" }, evidence_of("76.30", "76.1 76.4"))
  expect experiment.judge(verdict, evidence_of("76.30", "76.1 76.4"))
  experiment
}

test "adding runs reopens any verdict, and remembers what it was" (verdict: Verdict) {
  var experiment = judged(verdict)
  experiment.add_runs(numbers("76.2"))
  expect experiment.stage() == :reopened
  expect experiment.withdrawn == Withdrawn { verdict, run_count: 2 }
  expect experiment.evidence == evidence_of("76.30", "76.1 76.4 76.2")
}

test "adding no runs leaves the verdict alone" {
  var experiment = judged(:matches)
  experiment.add_runs([])
  expect experiment.stage() == :matches
}

test "dropping a printed zero is a change of evidence" {
  var experiment = judged(:differs)
  experiment.correct(evidence_of("76.3", "76.1 76.4"))
  expect experiment.stage() == :reopened
}

test "a verdict on runs that have since changed is refused" {
  var experiment = judged(:matches)
  experiment.add_runs(numbers("12"))
  expect not experiment.judge(:matches, evidence_of("76.30", "76.1 76.4"))
}

test "with no runs, the only verdicts are that it needs some or can't be run" {
  unrun = evidence_of("76.30", "")
  var experiment = Experiment(Label { method: "Ours" }, unrun)
  expect not experiment.judge(each(Verdict.matches, Verdict.differs), unrun)
  expect experiment.stage() == :not_run
  expect experiment.judge(each(Verdict.needs_runs(3), Verdict.cant_run), unrun)
}

test "saying that it can't be run ends a request for runs, even one that's partly met" {
  var experiment = judged(:needs_runs(3))
  experiment.add_runs(numbers(each("", "76.2")))
  expect experiment.is_waiting_for_runs()
  expect experiment.judge(:cant_run, copy experiment.evidence)
  expect experiment.stage() == :cant_run and not experiment.is_waiting_for_runs()
  experiment.add_runs(numbers("76.3"))
  expect experiment.stage() == :reopened and experiment.runs_to_come() == 0
}

test "a file can't say that an experiment matches with no runs" {
  saved = json.encode(judged(:matches))
  expect json.try_decode<Experiment>(saved) == judged(:matches)
  expect json.try_decode<Experiment>(saved.replace(`"76.1","76.4"`, "")) is none
}
