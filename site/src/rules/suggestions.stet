// How many more runs might settle the comparisons that are unclear. These are estimates, which are
// worked out afresh from the study, and never change it.
import ./conclusion { Comparison, Conclusion, Experiments, Side }
import ./interval { Sample, interval_between }
import ./relation { Relation }
import ./study { Study }
import ./wording { claims_text }

pub const max_runs = 30

// What a result with a single run is given, to show its spread.
const runs_for_a_spread = 2

// What to do about one comparison.
pub type Advice = nothing | find_the_spread | bring_up_to(Int) | out_of_reach

// `numbers` are those of the conclusions that suggest it, and `runs` is the most that any does.
pub data Suggestion { key id: Int, runs: Int, numbers: List<Int> }

// As in "6 more runs, for claim 1".
pub fn Suggestion.words(self) -> Text {
  "{@runs.with_noun("more run", "more runs")}, for {claims_text(@numbers)}"
}

// Once one comparison fails, settling the others wouldn't save the conclusion. One that rests on a
// result that she can't run stays open, whatever else is rerun.
pub fn is_worth_rerunning(conclusion: Conclusion, experiments: Experiments) -> Bool {
  claim result
    == (conclusion.basis == :noise
      and every each in conclusion.comparisons {
        each.finding(:noise, experiments) != :does_not_hold
      }
      and every id, each in experiments {
        each.verdict != :cant_run or not conclusion.rests_on(id)
      })

  conclusion.basis == :noise
    and not experiments.any((id, it) => it.cant_be_run() and conclusion.rests_on(id))
    and not conclusion.findings(experiments).has(:does_not_hold)
}

pub fn advice_for(comparison: Comparison, experiments: Experiments) -> Advice {
  claim (result == :nothing) == (comparison.finding(:noise, experiments) != :unclear)
  claim if result is :bring_up_to(count) { count <= 30 }

  if comparison.finding(:noise, experiments) != :unclear { return :nothing }
  left = Side.experiment(comparison.left).sample(experiments) else return :find_the_spread
  right = comparison.right.sample(experiments) else return :find_the_spread
  :bring_up_to(runs_to_settle(comparison.relation, left, right) else return :out_of_reach)
}

// More runs on just one side can lower the degrees of freedom, so each count is tried in turn.
fn runs_to_settle(relation: Relation, left: Sample, right: Sample) -> Int? {
  claim if result is some(count) { count <= 30 and is_clear_with(count, relation, left, right) }
  claim every fewer in 2..(result else 31) { not is_clear_with(fewer, relation, left, right) }

  for count in 2..=max_runs {
    if is_clear_with(count, relation, left, right) { return count }
  }

  none
}

fn is_clear_with(count: Int, relation: Relation, left: Sample, right: Sample) -> Bool {
  interval_between(brought_up_to(count, left), brought_up_to(count, right)).finding(relation)
    != :unclear
}

fn brought_up_to(count: Int, sample: Sample) -> Sample {
  Sample { ..sample, count: max(count, sample.count) }
}

// How many more runs it gives a result that has `done`.
fn Advice.runs_after(self, done: Int) -> Int {
  match self {
    :find_the_spread if done == 1 => runs_for_a_spread
    :bring_up_to(count) => max(0, count - done)
    else => 0
  }
}

// The advice on one comparison of the conclusion that has this number.
data Advised { number: Int, comparison: Comparison, advice: Advice }

spec fn is_sound(advised: Advised, study: Study) -> Bool {
  study.conclusions.values().get(advised.number - 1) is some(conclusion)
    and is_worth_rerunning(conclusion, study.experiments)
    and conclusion.comparisons.has(advised.comparison)
    and advised.advice == advice_for(advised.comparison, study.experiments)
}

// Whether the conclusion with this number is worth rerunning, and is unclear where it rests on
// `id`.
spec fn could_use_runs(number: Int, id: Int, study: Study) -> Bool {
  study.conclusions.values().get(number - 1) is some(conclusion)
    and is_worth_rerunning(conclusion, study.experiments)
    and any each in conclusion.comparisons {
      each.rests_on(id) and each.finding(:noise, study.experiments) == :unclear
    }
}

fn all_advice(study: Study) -> List<Advised> {
  claim every each in result { is_sound(each, study) }

  var all = List<Advised>()
  for i, conclusion in study.conclusions.values() {
    if not is_worth_rerunning(conclusion, study.experiments) { continue }
    for comparison in conclusion.comparisons {
      all.push(Advised {
        number: i + 1,
        comparison,
        advice: advice_for(comparison, study.experiments),
      })
    }
  }

  all
}

fn suggestion_for(id: Int, done: Int, advised: [Advised]) -> Suggestion? {
  claim if result is some(found) {
    found.id == id
      and found.runs >= 1
      and found.numbers.size >= 1
      and every number in found.numbers {
        any each in advised {
          each.number == number and each.comparison.rests_on(id) and each.advice != :nothing
        }
      }
  }

  var runs = 0, numbers = List<Int>()
  for each in advised {
    lacking = each.advice.runs_after(done)
    if lacking == 0 or not each.comparison.rests_on(id) { continue }
    runs = max(runs, lacking)
    if not numbers.has(each.number) { numbers.push(each.number) }
  }

  if runs == 0 { none } else { Suggestion { id, runs, numbers } }
}

// Each result once. Those that lack the fewest runs come first, and ties are in the order entered.
pub fn suggestions(study: Study) -> List<Suggestion> {
  claim every i in 1..result.size { result[i - 1].runs <= result[i].runs }

  // She's never sent to rerun what no unclear comparison rests on, or for a claim that's lost.
  claim every each in result {
    each.runs >= 1
      and each.numbers.size >= 1
      and every number in each.numbers { could_use_runs(number, each.id, study) }
  }

  // Nor to rerun what she has said that she can't.
  claim every each in result {
    study.experiments.get(each.id) is some(found) and found.verdict != :cant_run
  }

  advised = all_advice(study)
  var found = List<Suggestion>()
  for id, experiment in study.experiments {
    if suggestion_for(id, experiment.evidence.runs.size, advised) is some(it) { found.push(it) }
  }

  found.sorted_by(it => it.runs)
}
