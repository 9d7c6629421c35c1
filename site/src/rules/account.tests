import ./experiment { Experiment, Label }
import ./helpers { against, evidence_of, field_study, judged_study, number, numbers }

// A conclusion that goes by the means suggests no reruns.
fn by_the_means(comparison: Comparison, experiments: Experiments) -> Account {
  account_of(comparison, :means, experiments, is_advised: false)
}

// Compares an experiment that's printed as 8, and has these runs, with the number 10.
fn against_ten(runs: Str, relation: Relation) -> Account {
  var experiments = Map<Int, Experiment>()
  experiments[1] = Experiment(Label { method: "Ours" }, evidence_of("8", runs))
  by_the_means(Comparison { left: 1, relation, right: :number(number("10")) }, experiments)
}

test "each relation's words agree with what's checked" {
  two = number("2")
  relations = [
    Relation.higher,
    :lower,
    :at_least,
    :at_most,
    :higher_by(two),
    :lower_by(two),
    :within(two),
  ]
  accounts = relations.map(it => against_ten("8 8", it))
  expect accounts.map(it => "{it.verb} {it.right}: {it.outcome.title}") == [
    "is higher than 10: Fails so far",
    "is lower than 10: Holds so far",
    "is at least 10: Fails so far",
    "is at most 10: Holds so far",
    "is at least 2 higher than 10: Fails so far",
    "is at least 2 lower than 10: Holds so far",
    "is within 2 of 10: Holds so far",
  ]
}

test "a lead that just misses its margin isn't shown as meeting it" {
  expect against_ten("8.004", :lower_by(number("2"))).measured == "8.0 vs 10 (-1.996)"
  expect against_ten("11.996", :higher_by(number("2"))).measured == "12.0 vs 10 (+1.996)"
}

test "the measured means aren't rounded into the opposite order" {
  var experiments = Map<Int, Experiment>()
  experiments[1] = Experiment(Label { method: "Ours" }, evidence_of("91", "90.95 90.97"))
  experiments[2] = Experiment(Label { method: "Base" }, evidence_of("90.50", "90.97 90.99"))
  beats = Comparison { left: 1, relation: :higher, right: :experiment(2) }
  expect by_the_means(beats, experiments).measured == "90.96 vs 90.980 (-0.02)"
}

type Places = Int where 0 <= it <= 3
data Sample { places: Places, first: u8, rest: List<u8> }

// The runs are from 9.900 to 10.155, so that two means are often close.
fn Sample.runs(self) -> Text {
  ([@first] + @rest).map(it => "{9900 + Int(it)}e-3").join(" ")
}

fn Sample.experiment(self, method: Str) -> Experiment {
  Experiment(Label { method }, evidence_of((10.0).to_fixed(@places), @runs()))
}

test "any two means are shown in their true order" (ours: Sample, theirs: Sample, is_tie: Bool) {
  rival = if is_tie { Sample { ..ours, places: theirs.places } } else { theirs }
  var experiments = Map<Int, Experiment>()
  experiments[1] = ours.experiment("Ours")
  experiments[2] = rival.experiment("Base")
  right = each(Side.experiment(2), Side.number(number("{9900 + Int(rival.first)}e-3")))

  for relation in [Relation.higher, :lower] {
    comparison = Comparison { left: 1, relation, right }
    shown = by_the_means(comparison, experiments).measured.words().list().map(it => Text(it))
    expect relation.holds([number(shown[0])], [number(shown[2])]) == comparison.holds(experiments)
  }
}

test "an interval's ends are shown on their own sides of a margin" {
  expect against_ten("11.99 12.01", :higher_by(number("1.873"))).interval == "1.87 to 2.1"
  expect against_ten("7.99 8.01", :within(number("2.1"))).interval == "-2.13 to -1.9"
  expect against_ten(each("", "8"), :higher).interval is none
}

test "it's a close call just when an interval reaches across the line" {
  (runs, is_close) = each(
    ("11 13", true),
    ("7 9", true),
    ("11.9 12.1", false),
    ("9 12 12 12 12 12", false),
    ("10 10", false),
    ("10.001", false),
  )
  expect against_ten(runs, :higher).cautions.any(it => it.contains("close call")) == is_close
}

test "comparisons that fail come first and then the unclear, even so far, each as entered" {
  var study = field_study([3])
  study.add_experiment(Label { method: "D" }, evidence_of("1", ""))
  study.add_experiment(Label { method: "E" }, evidence_of("1", "90 91"))
  study.add_runs(4, numbers("60"))
  listed = Basis.all.map(basis => {
    accounts = accounts_of(against([3, 7, 4, 2, 8, 5], basis: basis), study.experiments)
    accounts.map(it => "{it.right} {it.outcome.title}").join(", ")
  })

  expect listed == [
    "E Fails so far, C Fails, B Unclear so far, Base Unclear, A Holds, D No runs yet",
    "E Fails so far, C Fails, A Holds, D No runs yet, B Holds so far, Base Holds",
  ]
}

test "a comparison is only said to be out of reach where reruns would have been suggested" {
  study = judged_study([("Ours", "71 72 73"), ("Near", "71.1 72.1 73.1"), ("Far", "80 81")])
  (conclusion, count) =
    each((against([2]), 1), (against([2, 3]), 0), (against([2], basis: :means), 0))
  cautions = accounts_of(conclusion, study.experiments).flat_map(it => it.cautions)
  expect cautions.count(it => it.starts_with("30 runs each")) == count
}
