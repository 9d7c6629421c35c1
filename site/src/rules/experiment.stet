// One published number, the student's runs, and her verdict. The page calls this a result, but
// `result` already means something in Stet's claims.
import json { Json }
import ./figure { Figure, Printed }

pub type RunCount = Int where 1 <= it <= 999, "Ask for 1 to 999 more runs."
pub type Verdict = matches | differs | needs_runs(RunCount) | cant_run

// What was measured. `source` is where the paper prints it, such as "Table 2".
pub data Label { method: Text, dataset: Text = "", metric: Text = "", source: Text = "" }

// Two labels name one result if they differ only in capitals, or in where it's printed.
pub spec fn name_one_result(a: Label, b: Label) -> Bool {
  a.method.lower_ascii() == b.method.lower_ascii()
    and a.dataset.lower_ascii() == b.dataset.lower_ascii()
    and a.metric.lower_ascii() == b.metric.lower_ascii()
}

pub fn Label.is_same_as(self, other: Label) -> Bool {
  claim result == name_one_result(self, other)

  @method.equals_no_case_ascii(other.method)
    and @dataset.equals_no_case_ascii(other.dataset)
    and @metric.equals_no_case_ascii(other.metric)
}

// All that a verdict is about.
pub data Evidence { printed: Printed, runs: List<Figure> = [] }

// A verdict that was withdrawn because its evidence changed.
pub data Withdrawn { verdict: Verdict, run_count: Size }

pub type Experiment {
  pub label: Label,
  pub note: Text = "",
  pub readonly evidence: Evidence,
  pub readonly verdict: Verdict? = none,
  pub readonly withdrawn: Withdrawn? = none,
}
  // Nothing can be said to match or to differ until it has been run.
  claim if @verdict is some(:matches | :differs) { not @evidence.runs.is_empty() }
  // A verdict never outlasts the evidence that it was given on.
  claim every method {
    if @evidence != old @evidence { @verdict is none }
  }

pub Experiment is Json

pub fn Experiment.new(
  take label: Label,
  take evidence: Evidence,
  withdrawn: Withdrawn? = none,
) -> Experiment {
  claim result.evidence == evidence and result.verdict is none

  Experiment { label, evidence, withdrawn }
}

// "Needs more runs" puts off the judgement, and "Can't run" gives it up, so neither counts.
pub fn Experiment.is_judged(self) -> Bool { @verdict is some(:matches | :differs) }

pub fn Experiment.cant_be_run(self) -> Bool { @verdict == :cant_run }

// The number of runs that it should have in all, if her latest verdict asked for more, or else 0.
// That outlasts the verdict's being withdrawn.
pub fn Experiment.runs_wanted(self) -> Int {
  match (@verdict, @withdrawn) {
    (some(:needs_runs(count)), _) => @evidence.runs.size + count
    (none, some(Withdrawn { verdict: :needs_runs(count), run_count })) => run_count + count
    else => 0
  }
}

pub fn Experiment.runs_to_come(self) -> Int {
  claim result >= 0 and @evidence.runs.size + result == max(@evidence.runs.size, @runs_wanted())

  max(0, @runs_wanted() - @evidence.runs.size)
}

pub fn Experiment.is_waiting_for_runs(self) -> Bool {
  not @cant_be_run() and (@evidence.runs.is_empty() or @runs_to_come() > 0)
}

pub fn Experiment.is_waiting_for_verdict(self) -> Bool {
  @verdict is none and not @is_waiting_for_runs()
}

pub fn Experiment.can_be_given(self, verdict: Verdict) -> Bool {
  verdict is :needs_runs(_) | :cant_run or not @evidence.runs.is_empty()
}

// `seen` is what was on the screen. Returns false if another tab has changed the evidence since,
// or if there are no runs for the printed number to match or differ from.
pub fn Experiment.judge(edit self, verdict: Verdict, seen: Evidence) -> Bool {
  claim result
    == (seen == @evidence and (verdict is :needs_runs(_) | :cant_run or seen.runs.size > 0))
  claim if result { @verdict == verdict } else { self == old self }
  claim @evidence == old @evidence

  if seen != @evidence or not @can_be_given(verdict) { return false }
  @verdict = verdict
  @withdrawn = none
  true
}

pub fn Experiment.add_runs(edit self, runs: [Figure]) {
  claim @evidence.runs == old @evidence.runs + runs
  claim @evidence.printed == old @evidence.printed
  claim if runs.size > 0 { @verdict is none }

  @correct(Evidence { printed: @evidence.printed, runs: @evidence.runs + runs })
}

// Replaces the evidence, as when a number was mistyped.
pub fn Experiment.correct(edit self, take evidence: Evidence) {
  claim @evidence == evidence
  claim if evidence == old @evidence { self == old self }

  if evidence == @evidence { return }
  if @verdict is some(verdict) {
    @withdrawn = Withdrawn { verdict, run_count: @evidence.runs.size }
  }

  @verdict = none
  @evidence = evidence
}

// Where an experiment stands, in the order that the queue takes them.
pub table Stage | title: Str {
  reopened      | "Reopened"
  to_judge      | "To judge"
  not_run       | "Not run yet"
  needs_runs    | "Needs more runs"
  differs       | "Differs"
  matches       | "Matches"
  cant_run      | "Can't run"
}

pub fn Verdict.stage(self) -> Stage {
  match self {
    :matches => :matches
    :differs => :differs
    :needs_runs(_) => :needs_runs
    :cant_run => :cant_run
  }
}

pub fn Experiment.stage(self) -> Stage {
  claim (result is :matches | :differs) == @is_judged()

  if @verdict is some(verdict) { return verdict.stage() }
  if @evidence.runs.is_empty() { return :not_run }
  if @withdrawn is none { :to_judge } else { :reopened }
}
