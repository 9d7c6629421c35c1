import ./experiment { Label, Verdict }
import ./helpers { against, evidence_of, judged_study, number }

fn experiment_of(printed: Str, runs: Str, verdict: Verdict?) -> Experiment {
  var made = Experiment(Label { method: "A" }, evidence_of(printed, runs))
  if verdict is some(given) { expect made.judge(given, evidence_of(printed, runs)) }
  made
}

// The status of "1 is higher than 2, and is at least 80", which is true as printed.
fn status_with(runs: Str, first: Verdict?, second: Verdict?) -> Status {
  var experiments = Map<Int, Experiment>()
  experiments[1] = experiment_of("90", runs, first)
  experiments[2] = experiment_of("70", "69 71", second)
  comparisons: List<Comparison> = [
    Comparison { left: 1, relation: :higher, right: :experiment(2) },
    Comparison { left: 1, relation: :at_least, right: :number(number("80")) },
  ]
  expect comparisons.all(it => it.holds_as_printed(experiments))
  Conclusion { statement: "", comparisons }.status(experiments)
}

test "a conclusion can survive numbers that differ" {
  expect status_with("79 81", :differs, :matches) == :supported
}

test "one comparison that fails in her runs is enough, whatever the verdicts" {
  expect status_with("79 80", :matches, :matches) == :not_supported
}

test "a conclusion is open while either side is unjudged or needs runs" {
  unjudged: Verdict? = if each(true, false) { :needs_runs(2) } else { none }
  runs = each("90", "10")
  expect status_with(runs, unjudged, :matches) == :open
  expect status_with(runs, :matches, unjudged) == :open
}

// The status if it allows for noise, and then by the means alone.
fn both_ways(ours: Str, relation: Relation, base: Str) -> List<Status> {
  study = judged_study([("Ours", ours), ("Base", base)])
  Basis.all.map(basis => against([2], relation: relation, basis: basis).status(study.experiments))
}

test both_ways {
  "71 72 73", :higher, "70 71 72"              => [:inconclusive, :supported]
  "71 72 73", :higher, "71.1 72.1 73.1"        => [:inconclusive, :not_supported]
  "71 72 73", :higher, "66 67 68"              => [:supported, :supported]
  "71 72 73", :higher, "76 77 78"              => [:not_supported, :not_supported]
  "72 72", :at_least, "72 72"                  => [:supported, :supported]
  "72 72", :higher, "72 72"                    => [:not_supported, :not_supported]
  "71 72 73", :within(number("4")), "70 71 72" => [:supported, :supported]
  "71 72 73", :within(number("2")), "70 71 72" => [:inconclusive, :supported]
  "71 72 73", :within(number("2")), "66 67 68" => [:not_supported, :not_supported]
  "72", :higher, "70 71 72"                    => [:inconclusive, :supported]
  "1 1", :higher, "99"                         => [:inconclusive, :not_supported]
  "71 72 73", :higher, ""                      => [:open, :open]
}

test "an interval that ends exactly on a fixed number includes it" {
  (relation, status) = each((Relation.at_least, Status.supported), (:higher, :inconclusive))
  comparison = Comparison { left: 1, relation, right: :number(number("58.294")) }
  conclusion = Conclusion { statement: "", comparisons: [comparison], basis: :noise }
  expect conclusion.status(judged_study([("Ours", "70 72")]).experiments) == status
}

test "a comparison that fails outweighs one that's unclear, and that one that holds" {
  study = judged_study([("Ours", "71 72 73"), ("A", "66 67"), ("B", "69 70 71"), ("C", "76 77 78")])
  expect against([2]).status(study.experiments) == :supported
  expect against([2, 3]).status(study.experiments) == :inconclusive
  expect against([2, 3, 4]).status(study.experiments) == :not_supported
}
