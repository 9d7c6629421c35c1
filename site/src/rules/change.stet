// All that a handler can ask of the open study. Since a change is data, a handler can't go around
// the rules by putting another study in its place.
import ./conclusion { Conclusion, Experiments }
import ./experiment { Evidence, Experiment, Label, Verdict }
import ./figure { Figure }
import ./study {
  Paper, Study, changes_only, gives_no_verdict, keeps_runs_and_verdicts, keeps_runs_wanted,
}

pub data NewExperiment { label: Label, evidence: Evidence }
pub data NewRuns { id: Int, runs: List<Figure> }

// `seen` is what she had in front of her, which another tab may have changed since.
pub type Change =
  | set_paper(paper: Paper, seen: Paper)
  | add_experiments(List<NewExperiment>)
  | add_runs(List<NewRuns>)
  | judge(id: Int, verdict: Verdict, seen: Evidence)
  | set_note(id: Int, note: Text)
  | correct_experiment(id: Int, label: Label, evidence: Evidence, seen: Experiment)
  | remove_experiment(id: Int, seen: Experiment)
  | save_conclusion(id: Int?, conclusion: Conclusion, seen: Conclusion?)
  | remove_conclusion(id: Int, seen: Conclusion)

// If one item of a list is refused, those before it stay applied. The notebook then saves nothing.
pub fn Change.apply(self, edit study: Study) {
  claim if self is not :judge(..) { gives_no_verdict(old study.experiments, study.experiments) }
  claim if self is not :add_runs(_)
      | :judge(..)
      | :correct_experiment(..)
      | :remove_experiment(..) {
    keeps_runs_and_verdicts(old study.experiments, study.experiments)
  }

  claim if self is not :save_conclusion(..) | :remove_conclusion(..) {
    identical(study.conclusions, old study.conclusions)
  }

  // No name or printed number is altered, and no run is lost, unless she corrects or deletes that
  // result as it now stands. The same goes for a conclusion, and for the paper's details.
  claim every id, was in old study.experiments {
    rewrites(self, id, was) or is_kept(id, was, study.experiments)
  }

  claim every id, was in old study.conclusions {
    rewrites_conclusion(self, id, was) or study.conclusions.get(id) == was
  }

  claim study.paper == old study.paper or (self is :set_paper(_, seen) and seen == old study.paper)

  // All of a log's runs arrive, and reopen their results and every conclusion that rests on one.
  claim if succeeds and self is :add_runs(batches) {
    have_arrived(batches, old study.experiments, study.experiments)
  }

  claim if succeeds and self is :add_runs(batches) {
    every batch in batches {
      is_reopened(batch, study.experiments) and every _, conclusion in study.conclusions {
        if batch.runs.size > 0 and conclusion.rests_on(batch.id) {
          conclusion.status(study.experiments) == :open
        }
      }
    }
  }

  // What's stored is what she asked for, and a verdict is on the numbers that she saw.
  claim if succeeds and self is :judge(id, verdict, seen) {
    study.experiments.get(id) is some(now) and now.verdict == verdict and now.evidence == seen
  }

  claim if self is :judge(id, verdict, seen) {
    succeeds
      == ((old study.experiments).get(id) is some(was)
        and was.evidence == seen
        and (verdict is :needs_runs(_) | :cant_run or seen.runs.size > 0))
  }

  // A verdict sets how many runs she wants, and nothing else changes that.
  claim if self is not :judge(..) { keeps_runs_wanted(old study.experiments, study.experiments) }
  claim if succeeds and self is :judge(id, verdict, seen) {
    study.experiments.get(id) is some(now)
      and now.runs_wanted()
        == if verdict is :needs_runs(count) { seen.runs.size + count } else { 0 }
  }

  claim if self is :judge(id, _, _) { changes_only(id, old study.experiments, study.experiments) }

  // No verdict costs her a run or a note, even one that gives the result up.
  claim if self is :judge(..) {
    every id, was in old study.experiments {
      study.experiments.get(id) is some(now)
        and (now.evidence, now.note) == (was.evidence, was.note)
    }
  }

  claim if succeeds and self is :correct_experiment(id, label, evidence, _) {
    study.experiments.get(id) is some(now) and now.label == label and now.evidence == evidence
  }

  claim if succeeds and self is :save_conclusion(id, conclusion, _) {
    any place, saved in study.conclusions {
      saved == conclusion
        and if id is some(known) { place == known } else { not (old study.conclusions).has(place) }
    }
  }

  claim if succeeds and self is :add_experiments(all) {
    every each in all { is_entered(each, study.experiments) }
  }

  match self {
    :set_paper(paper, seen) => study.set_paper(paper, seen)
    :add_experiments(all) => for at, each in all {
      invariant every done in all[..at] { is_entered(done, study.experiments) }

      study.add_experiment(each.label, each.evidence)
    }
    :add_runs(batches) => add_batches(edit study, batches)
    :judge(id, verdict, seen) => study.judge(id, verdict, seen)
    :set_note(id, note) => study.set_note(id, note)
    :correct_experiment(id, label, evidence, seen) =>
      study.correct_experiment(id, label, evidence, seen)
    :remove_experiment(id, seen) => study.remove_experiment(id, seen)
    :save_conclusion(id, conclusion, seen) => study.save_conclusion(id, conclusion, seen: seen)
    :remove_conclusion(id, seen) => study.remove_conclusion(id, seen)
  }
}

fn add_batches(edit study: Study, batches: [NewRuns]) {
  claim gives_no_verdict(old study.experiments, study.experiments)
  claim keeps_runs_wanted(old study.experiments, study.experiments)
  claim identical(study.conclusions, old study.conclusions)
  claim every id, was in old study.experiments { is_kept(id, was, study.experiments) }
  claim if succeeds {
    have_arrived(batches, old study.experiments, study.experiments)
  }

  claim if succeeds {
    every batch in batches { is_reopened(batch, study.experiments) }
  }

  for at, batch in batches {
    invariant every id, was in old study.experiments { is_kept(id, was, study.experiments) }
    invariant have_arrived(batches[..at], old study.experiments, study.experiments)
    invariant every done in batches[..at] { is_reopened(done, study.experiments) }

    study.add_runs(batch.id, batch.runs)
  }
}

// Each experiment has gained just its own runs, and one that had none to gain is as it was.
spec fn have_arrived(batches: [NewRuns], before: Experiments, after: Experiments) -> Bool {
  every id, was in before {
    gained = batches.flat_map(it => if it.id == id { it.runs } else { [] })
    after.get(id) is some(now)
      and now.evidence.runs == was.evidence.runs + gained
      and if gained.is_empty() { now == was }
  }
}

spec fn is_entered(added: NewExperiment, experiments: Experiments) -> Bool {
  any _, now in experiments { now.label == added.label and now.evidence == added.evidence }
}

spec fn is_reopened(batch: NewRuns, experiments: Experiments) -> Bool {
  batch.runs.is_empty() or (experiments.get(batch.id) is some(now) and now.verdict is none)
}

spec fn is_kept(id: Int, was: Experiment, experiments: Experiments) -> Bool {
  experiments.get(id) is some(now)
    and now.label == was.label
    and now.evidence.printed == was.evidence.printed
    and was.evidence.runs.is_prefix_of(now.evidence.runs)
}

spec fn rewrites(change: Change, id: Int, was: Experiment) -> Bool {
  match change {
    :correct_experiment(chosen, _, _, seen) =>
      chosen == id and seen.label == was.label and seen.evidence == was.evidence
    :remove_experiment(chosen, seen) => chosen == id and seen == was
    else => false
  }
}

spec fn rewrites_conclusion(change: Change, id: Int, was: Conclusion) -> Bool {
  match change {
    :save_conclusion(chosen, _, seen) => chosen == id and seen == was
    :remove_conclusion(chosen, seen) => chosen == id and seen == was
    else => false
  }
}

// A claim is never decided behind her back. After a change that gives no verdict, it has the status
// that it had, or is open.
pub proof fn only_a_verdict_decides(
  conclusion: Conclusion,
  before: Experiments,
  after: Experiments,
) {
  require gives_no_verdict(before, after)
  claim if conclusion.status(before) returns was and conclusion.status(after) returns now {
    now == was or now == :open
  }
}
