// What the paper concludes, as comparisons between its results. The page calls this a claim, which
// is one of Stet's own words.
import ./experiment { Experiment }
import ./figure { Figure }
import ./interval { Finding, Interval, Sample, interval_between, sample_of }
import ./points { is_true_nowhere, is_true_throughout }
import ./relation { Relation, is_true_at, is_true_of_means }

// Each experiment, by its id.
pub type Experiments = Map<Int, Experiment>

pub type Side = experiment(Int) | number(Figure)
pub data Comparison { left: Int, relation: Relation, right: Side }

// How a conclusion's comparisons are decided.
pub table Basis | title: Str        | hint: Str {
  noise         | "Allow for noise" | "Each has to hold throughout its 95% interval."
  means         | "Means alone"     | "The means decide, however close they are."
}

// With no comparisons, a conclusion would be supported by nothing at all. One that was saved before
// there was a choice has no `basis`, and goes by the means.
pub data Conclusion { statement: Text, comparisons: List<Comparison>, basis: Basis = :means }
  where comparisons.size >= 1

pub table Status | title: Str {
  supported      | "Supported"
  not_supported  | "Not supported"
  inconclusive   | "Inconclusive"
  open           | "Open"
}

// A fixed number counts as a single run that gave that number.
pub fn Side.runs(self, experiments: Experiments) -> List<Figure> {
  claim if self is :number(figure) { result == [figure] }
  claim if self is :experiment(id) and experiments.get(id) is some(found) {
    result == found.evidence.runs
  }

  match self {
    :experiment(id) => (experiments.get(id) else return []).evidence.runs
    :number(figure) => [figure]
  }
}

// A fixed number adds nothing to an interval's width, just as two equal runs wouldn't.
pub fn Side.sample(self, experiments: Experiments) -> Sample? {
  sample_of(if self is :number(figure) { [figure, figure] } else { @runs(experiments) })
}

pub fn Side.printed(self, experiments: Experiments) -> Figure? {
  match self {
    :experiment(id) => (try experiments.get(id)).evidence.printed.figure
    :number(figure) => figure
  }
}

// A fixed number needs no verdict.
fn Side.is_judged(self, experiments: Experiments) -> Bool {
  :experiment(id) = self else return true
  experiments.get(id) is some(experiment) and experiment.is_judged()
}

pub fn Comparison.rests_on(self, id: Int) -> Bool { @left == id or @right == :experiment(id) }

pub fn Comparison.is_judged(self, experiments: Experiments) -> Bool {
  @right.is_judged(experiments) and Side.experiment(@left).is_judged(experiments)
}

pub fn Comparison.holds(self, experiments: Experiments) -> Bool {
  @relation.holds(Side.experiment(@left).runs(experiments), @right.runs(experiments))
}

// It's none unless each of its results has several runs.
pub fn Comparison.interval(self, experiments: Experiments) -> Interval? {
  claim (result is not none)
    == (Side.experiment(@left).runs(experiments).size >= 2
      and (@right is :number(_) or @right.runs(experiments).size >= 2))

  spec left_runs = Side.experiment(@left).runs(experiments)
  claim if result is some(interval) {
    is_true_at(@relation, interval.lead.ticks.value(), interval.lead.parts)
      == is_true_of_means(@relation, left_runs, @right.runs(experiments))
  }

  left = try Side.experiment(@left).sample(experiments)
  interval_between(left, try @right.sample(experiments))
}

spec fn holds_throughout(comparison: Comparison, experiments: Experiments) -> Bool {
  comparison.interval(experiments) is some(found) and is_true_throughout(comparison.relation, found)
}

spec fn holds_nowhere(comparison: Comparison, experiments: Experiments) -> Bool {
  comparison.interval(experiments) is some(found) and is_true_nowhere(comparison.relation, found)
}

// It's none until both sides have been run.
pub fn Comparison.finding(self, basis: Basis, experiments: Experiments) -> Finding? {
  spec left_runs = Side.experiment(@left).runs(experiments)
  spec right_runs = @right.runs(experiments)
  claim (result is none) == (left_runs.is_empty() or right_runs.is_empty())
  claim if basis == :means { result != :unclear }
  claim if result == :holds { is_true_of_means(@relation, left_runs, right_runs) }
  claim if result == :does_not_hold { not is_true_of_means(@relation, left_runs, right_runs) }
  claim if basis == :noise {
    (result == :holds) == holds_throughout(self, experiments)
      and (result == :does_not_hold) == holds_nowhere(self, experiments)
  }

  if Side.experiment(@left).runs(experiments).is_empty() { return none }
  if @right.runs(experiments).is_empty() { return none }
  match basis {
    :means => if @holds(experiments) { :holds } else { :does_not_hold }
    :noise => @interval(experiments)?.finding(@relation) else :unclear
  }
}

pub fn Comparison.is_close_call(self, basis: Basis, experiments: Experiments) -> Bool {
  claim result
    == (basis == :means
      and @interval(experiments) is not none
      and not holds_throughout(self, experiments)
      and not holds_nowhere(self, experiments))

  basis == :means and @interval(experiments)?.finding(@relation) == :unclear
}

// If this is false, the comparison was probably entered the wrong way round.
pub fn Comparison.holds_as_printed(self, experiments: Experiments) -> Bool {
  left = Side.experiment(@left).printed(experiments) else return false
  right = @right.printed(experiments) else return false
  @relation.holds([left], [right])
}

// A % never scales a number, so 5% would be set against an error of 0.085 as 5.
pub fn Comparison.has_stray_percent(self, experiments: Experiments) -> Bool {
  :number(figure) = @right else return false
  experiment = experiments.get(@left) else return false
  figure.has_percent() and not experiment.evidence.printed.has_percent()
}

pub fn Conclusion.rests_on(self, id: Int) -> Bool {
  claim result == any each in @comparisons { each.left == id or each.right == :experiment(id) }

  @comparisons.any(it => it.rests_on(id))
}

// The experiments that it rests on, each once, in the order that it mentions them.
pub fn Conclusion.experiment_ids(self) -> List<Int> {
  claim every id: Int { result.has(id) == @rests_on(id) }

  var ids = List<Int>()
  for comparison in @comparisons {
    if not ids.has(comparison.left) { ids.push(comparison.left) }
    if comparison.right is :experiment(id) and not ids.has(id) { ids.push(id) }
  }

  ids
}

pub fn Conclusion.findings(self, experiments: Experiments) -> List<Finding?> {
  @comparisons.map(it => it.finding(@basis, experiments))
}

spec fn is_judged(id: Int, experiments: Experiments) -> Bool {
  experiments.get(id) is some(found) and found.verdict is some(:matches | :differs)
}

// The status is never stored, so it can't be out of date. A comparison that fails doesn't close a
// conclusion early, since new runs on any of its experiments have to reopen it.
pub fn Conclusion.status(self, experiments: Experiments) -> Status {
  spec are_all_judged = every each in @comparisons {
    is_judged(each.left, experiments)
      and if each.right is :experiment(id) { is_judged(id, experiments) }
  }

  spec do_all_hold = every each in @comparisons {
    is_true_of_means(
      each.relation,
      Side.experiment(each.left).runs(experiments),
      each.right.runs(experiments),
    )
  }

  claim if @basis == :means { (result == :supported) == (are_all_judged and do_all_hold) }
  claim (result == :open) == not are_all_judged

  // Allowing for noise can make it inconclusive, but never reverses it.
  claim if result == :inconclusive { @basis == :noise }
  claim if result == :supported { do_all_hold }
  claim if result == :not_supported { not do_all_hold }

  claim if @basis == :noise and are_all_judged {
    (result == :supported) == every each in @comparisons { holds_throughout(each, experiments) }
  }

  claim if @basis == :noise and are_all_judged {
    (result == :not_supported) == any each in @comparisons { holds_nowhere(each, experiments) }
  }

  if not @comparisons.all(it => it.is_judged(experiments)) { return :open }
  findings = @findings(experiments)
  if findings.has(:does_not_hold) { return :not_supported }
  if findings.has(:unclear) { :inconclusive } else { :supported }
}
