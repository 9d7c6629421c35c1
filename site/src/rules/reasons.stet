// Why a conclusion has its status, in words.
import ./account { count_failing }
import ./agenda { Standing }
import ./conclusion { Conclusion, Experiments }
import ./experiment { Experiment }

pub fn reason_for(standing: Standing, experiments: Experiments) -> Text {
  conclusion = standing.conclusion
  comparisons = conclusion.comparisons
  if standing.status == :open { return why_it_is_open(conclusion, experiments) }

  findings = conclusion.findings(experiments)
  failing = findings.count(it => it == :does_not_hold)
  unclear = findings.count(it => it == :unclear)
  var reason = outcome_text(failing, unclear, comparisons.size)
  if failing > 0 and unclear > 0 {
    reason += " {unclear.with_noun("is unclear", "are unclear")}."
  }

  close_calls = comparisons.count(it => it.is_close_call(conclusion.basis, experiments))
  if close_calls > 0 and comparisons.size == 1 {
    reason += " It's a close call."
  } else if close_calls > 0 {
    reason += " {close_calls.with_noun("is a close call", "are close calls")}."
  }

  differing = experiments_under(conclusion, experiments).count(it => it.verdict == :differs)
  if differing > 0 {
    reason += " {differing.with_noun("result differs", "results differ")} from the paper."
  }

  reason
}

fn experiments_under(conclusion: Conclusion, experiments: Experiments) -> List<Experiment> {
  conclusion.experiment_ids().filter_map(id => experiments.get(id))
}

fn why_it_is_open(conclusion: Conclusion, experiments: Experiments) -> Text {
  under = experiments_under(conclusion, experiments)
  (missing, given_up) = (what_is_missing(under), under.count(it => it.cant_be_run()))
  var sentences = List<Text>()
  if not missing.is_empty() { sentences.push("Waiting for {missing}.") }
  if given_up > 0 {
    sentences.push("It rests on {given_up.with_noun("result", "results")} that can't be run.")

    // It will never close, so its status can't tell her this.
    failing = count_failing(conclusion, experiments)
    if failing > 0 {
      sentences.push("{failing.with_noun("comparison already fails", "comparisons already fail")}.")
    }
  }

  sentences.join(" ")
}

fn what_is_missing(under: [Experiment]) -> Text {
  verdicts = under.count(it => it.is_waiting_for_verdict())
  reruns = under.count(it => it.is_waiting_for_runs())
  var missing = List<Text>()
  if verdicts > 0 { missing.push(verdicts.with_noun("verdict", "verdicts")) }
  if reruns > 0 {
    missing.push("runs of {reruns.with_noun("result", "results")}")
  }

  missing.join(" and ")
}

fn outcome_text(failing: Int, unclear: Int, all: Int) -> Text {
  match (failing, unclear, all) {
    (0, 0, 1) => "Its comparison holds in the runs."
    (0, 0, 2) => "Both comparisons hold in the runs."
    (0, 0, _) => "All {all} comparisons hold in the runs."
    (0, _, 1) => "Its comparison is unclear in the runs."
    (0, 1, _) => "1 of {all} comparisons is unclear in the runs."
    (0, _, _) => "{unclear} of {all} comparisons are unclear in the runs."
    (_, _, 1) => "Its comparison fails in the runs."
    (1, _, _) => "1 of {all} comparisons fails in the runs."
    else => "{failing} of {all} comparisons fail in the runs."
  }
}

// A sentence for each conclusion whose status has changed.
pub fn news(before: [Standing], after: [Standing]) -> List<Text> {
  changed = after.filter(now => before.any(was => was.id == now.id and was.status != now.status))
  changed.map(it => match it.status {
    :supported => "Claim {it.number} is supported."
    :not_supported => "Claim {it.number} is not supported."
    :inconclusive => "Claim {it.number} is inconclusive."
    :open => "Claim {it.number} is open again."
  })
}
