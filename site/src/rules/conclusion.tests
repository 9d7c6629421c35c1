import ./experiment { Label, Verdict }
import ./helpers { evidence_of, number }

fn experiment_of(printed: Str, runs: Str, verdict: Verdict?) -> Experiment {
  var made = Experiment(Label { method: "A" }, evidence_of(printed, runs))
  if verdict is some(given) { expect made.judge(given, evidence_of(printed, runs)) }
  made
}

// The status of "1 is higher than 2, and is at least 80", which is true as printed.
fn status_with(runs: Str, first: Verdict?, second: Verdict?) -> Status {
  var experiments = Map<Int, Experiment>()
  experiments[1] = experiment_of("90", runs, first)
  experiments[2] = experiment_of("70", "69 71", second)
  comparisons: List<Comparison> = [
    Comparison { left: 1, relation: :higher, right: :experiment(2) },
    Comparison { left: 1, relation: :at_least, right: :number(number("80")) },
  ]
  expect comparisons.all(it => it.holds_as_printed(experiments))
  Conclusion { statement: "", comparisons }.status(experiments)
}

test "a conclusion can survive numbers that differ" {
  expect status_with("79 81", :differs, :matches) == :supported
}

test "one comparison that fails in her runs is enough, whatever the verdicts" {
  expect status_with("79 80", :matches, :matches) == :not_supported
}

test "a conclusion is open while either side is unjudged or needs runs" {
  unsettled: Verdict? = if each(true, false) { :needs_runs(2) } else { none }
  runs = each("90", "10")
  expect status_with(runs, unsettled, :matches) == :open
  expect status_with(runs, :matches, unsettled) == :open
}
