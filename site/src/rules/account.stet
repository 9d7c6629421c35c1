// One comparison in words and numbers, as the claims' screen and the report both give it.
import ./conclusion { Basis, Comparison, Conclusion, Experiments, Side }
import ./exact { Exact }
import ./figure { Figure }
import ./interval { Finding }
import ./relation { Relation, lead_between, mean }
import ./spread { spread_of }
import ./suggestions { advice_for, is_worth_rerunning, max_runs }
import ./wording { name_of }

const percent_caution = "The fixed number has a % and the printed result doesn't. "
  + "A % scales nothing, so write it in the result's own units."

const close_caution = "A close call: within its interval, it could go either way."

// "So far" means that the runs are in, and a verdict isn't.
pub table Outcome | title: Str {
  holds           | "Holds"
  does_not_hold   | "Fails"
  unclear         | "Unclear"
  holds_so_far    | "Holds so far"
  fails_so_far    | "Fails so far"
  unclear_so_far  | "Unclear so far"
  no_runs         | "No runs yet"
}

// A conclusion lists its comparisons in this order.
table rank_of(outcome: Outcome) -> Int {
  :does_not_hold or :fails_so_far => 0
  :unclear or :unclear_so_far     => 1
  else                            => 2
}

pub data Account {
  comparison: Comparison,
  left: Text,
  verb: Text,
  right: Text,
  printed: Text,
  measured: Text,
  interval: Text?,
  outcome: Outcome,
  cautions: List<Text>,
}

// Those that fail come first, then those that are unclear, then the rest, each in the order
// entered.
pub fn accounts_of(conclusion: Conclusion, experiments: Experiments) -> List<Account> {
  claim is_permutation(result.map(it => it.comparison), conclusion.comparisons)
  claim every i in 1..result.size { may_follow(result[i].outcome, result[i - 1].outcome) }
  claim every told in result { is_truthful(told, conclusion.basis, experiments) }

  is_advised = is_worth_rerunning(conclusion, experiments)
  accounts =
    conclusion.comparisons.map(it => account_of(it, conclusion.basis, experiments, is_advised))
  accounts.sorted_by(it => rank_of(it.outcome))
}

spec fn may_follow(later: Outcome, earlier: Outcome) -> Bool {
  earlier is :does_not_hold | :fails_so_far
    or later is :holds | :holds_so_far | :no_runs
    or (earlier is :unclear | :unclear_so_far and later is :unclear | :unclear_so_far)
}

spec fn is_truthful(told: Account, basis: Basis, experiments: Experiments) -> Bool {
  comparison = told.comparison
  finding = comparison.finding(basis, experiments)
  (told.outcome is :holds | :holds_so_far) == (finding == :holds)
    and (told.outcome is :does_not_hold | :fails_so_far) == (finding == :does_not_hold)
    and (told.outcome == :no_runs) == (finding is none)
    and (told.outcome is :holds | :does_not_hold | :unclear) == comparison.is_judged(experiments)
    and told.cautions.has(percent_caution) == comparison.has_stray_percent(experiments)
    and told.cautions.has(close_caution) == comparison.is_close_call(basis, experiments)
}

// `is_advised` says whether its conclusion is one that suggests reruns.
fn account_of(
  comparison: Comparison,
  basis: Basis,
  experiments: Experiments,
  is_advised: Bool,
) -> Account {
  claim result.comparison == comparison and is_truthful(result, basis, experiments)

  left = operand(:experiment(comparison.left), experiments)
  right = operand(comparison.right, experiments)
  (thresholds, notation) = (thresholds_of(comparison.relation), left.printed.finer_notation())
  lead = lead_between(left.runs, right.runs)?.written_with_sign(thresholds, notation)
  Account {
    comparison,
    left: left.name,
    verb: verb_for(comparison.relation),
    right: right.name,
    printed: "{left.printed} vs {right.printed}",
    measured: "{means_text(left, right)}{lead.map(it => " ({it})") else ""}",
    interval: comparison.interval(experiments)?.written(thresholds, notation),
    outcome: outcome_of(comparison, basis, experiments),
    cautions: cautions_for(comparison, basis, experiments, is_advised),
  }
}

data Operand { name: Text, printed: Figure, runs: List<Figure>, is_fixed: Bool }

fn operand(side: Side, experiments: Experiments) -> Operand {
  match side {
    :number(figure) => Operand { name: "{figure}", printed: figure, runs: [figure], is_fixed: true }
    :experiment(id) => {
      experiment = experiments.get(id) else panic("a study has all that its conclusions rest on")
      (printed, runs) = (experiment.evidence.printed.figure, experiment.evidence.runs)
      Operand { name: name_of(experiment.label), printed, runs, is_fixed: false }
    }
  }
}

fn Operand.mean_text(self, landmarks: [Exact]) -> Text {
  if @is_fixed { return "{@printed}" }
  spread_of(@runs)?.mean_text(@printed, landmarks: landmarks) else "not run"
}

// Each mean is rounded to suit its own printed number, which could put 90.96 above 90.98. So
// neither may reach the point halfway between them, and two that are equal are written alike.
fn means_text(left: Operand, right: Operand) -> Text {
  var landmarks = List<Exact>()
  if mean(left.runs) is some(ours) and mean(right.runs) is some(theirs) {
    if ours.compare(theirs) == 0 and not right.is_fixed {
      return "{left.mean_text([])} vs {left.mean_text([])}"
    }

    landmarks.push(ours.halfway_to(theirs))
  }

  "{left.mean_text(landmarks)} vs {right.mean_text(landmarks)}"
}

fn verb_for(relation: Relation) -> Text {
  match relation {
    :higher => "is higher than"
    :lower => "is lower than"
    :at_least => "is at least"
    :at_most => "is at most"
    :higher_by(margin) => "is at least {margin} higher than"
    :lower_by(margin) => "is at least {margin} lower than"
    :within(margin) => "is within {margin} of"
  }
}

// A difference between the means has enough digits to show which side of each of these it's on.
fn thresholds_of(relation: Relation) -> List<Exact> {
  margin = relation.margin()?.value() else Exact.zero()
  [margin, margin.negated(), Exact.zero()]
}

// How many of its comparisons read "Fails".
pub fn count_failing(conclusion: Conclusion, experiments: Experiments) -> Int {
  claim result == conclusion.comparisons.count(
    it => outcome_of(it, conclusion.basis, experiments) == :does_not_hold
  )

  // Intervals take a while to work out, so it's worth passing over those that are only "so far".
  conclusion.comparisons.count(
    it => it.is_judged(experiments)
      and outcome_of(it, conclusion.basis, experiments) == :does_not_hold
  )
}

fn outcome_of(comparison: Comparison, basis: Basis, experiments: Experiments) -> Outcome {
  outcome_for(comparison.finding(basis, experiments), comparison.is_judged(experiments))
}

table outcome_for(finding: Finding?, is_judged: Bool) -> Outcome {
  none                 | _     => :no_runs
  some(:holds)         | true  => :holds
  some(:holds)         | false => :holds_so_far
  some(:does_not_hold) | true  => :does_not_hold
  some(:does_not_hold) | false => :fails_so_far
  some(:unclear)       | true  => :unclear
  some(:unclear)       | false => :unclear_so_far
}

fn cautions_for(
  comparison: Comparison,
  basis: Basis,
  experiments: Experiments,
  is_advised: Bool,
) -> List<Text> {
  var cautions = List<Text>()
  if comparison.has_stray_percent(experiments) { cautions.push(percent_caution) }
  if comparison.is_close_call(basis, experiments) { cautions.push(close_caution) }

  if is_advised and advice_for(comparison, experiments) == :out_of_reach {
    cautions.push("{max_runs} runs each are unlikely to settle it.")
  }

  if experiments.any((id, it) => comparison.rests_on(id) and it.evidence.runs.size == 1) {
    cautions.push("It rests on a single run, whose spread isn't known.")
  }

  if not comparison.holds_as_printed(experiments) {
    cautions.push("It doesn't hold in the paper's own numbers.")
  }

  cautions
}
