// Everything that the student has entered about one paper.
import json { Json }
import ./conclusion { Comparison, Conclusion, Experiments }
import ./experiment { Evidence, Experiment, Label, Verdict, name_one_result }
import ./figure { Figure }

pub data Paper { title: Text = "", citation: Text = "", rerun_by: Text = "" }

pub table Refusal | message: Str {
  gone            | "That has been deleted in another tab."
  changed         | "That has been changed in another tab. Look at it again."
  duplicate       | "There's already a result with that method, dataset and metric."
  in_use          | "A claim rests on this result. Take it out of that claim first."
}

pub type Study {
  pub paper: Paper = Paper {},
  pub readonly experiments: Experiments = Map(),
  pub readonly conclusions: Map<Int, Conclusion> = Map(),
  next_id: Int,
}
  // An id is never used twice, so a new experiment can't take an old one's place in a conclusion.
  claim every id, _ in @experiments { id < @next_id }
  claim every id, _ in @conclusions { id < @next_id }
  claim every _, conclusion in @conclusions {
    every each in conclusion.comparisons { has_both_sides(each, @experiments) }
  }
  // Only a correction that she makes herself changes a printed number.
  claim every pub method except [correct_experiment, remove_experiment] {
    every id, before in old @experiments {
      @experiments.get(id) is some(after) and after.evidence.printed == before.evidence.printed
    }
  }
  // No change makes two experiments of one result, which could then be given opposite verdicts.
  claim every pub method {
    if are_distinct(old @experiments) { are_distinct(@experiments) }
  }

pub Study is Json

spec fn are_distinct(experiments: Experiments) -> Bool {
  every i, a in experiments {
    every j, b in experiments { i == j or not name_one_result(a.label, b.label) }
  }
}

fn has_both_sides(comparison: Comparison, experiments: Experiments) -> Bool {
  if comparison.right is :experiment(id) and not experiments.has(id) { return false }
  experiments.has(comparison.left)
}

pub fn Study.new() -> Study { Study { next_id: 1 } }

// Whether the experiment with this id is the one that `label` names.
pub spec fn is_named(study: Study, id: Int, label: Label) -> Bool {
  study.experiments.get(id) is some(found) and name_one_result(found.label, label)
}

pub fn Study.id_of(self, label: Label) -> Int? {
  claim if result is some(id) { is_named(self, id, label) }
  claim (result is none) == every _, each in @experiments { not name_one_result(each.label, label) }

  for id, experiment in @experiments {
    if experiment.label.is_same_as(label) { return id }
  }

  none
}

pub fn Study.add_experiment(edit self, label: Label, evidence: Evidence) -> ignorable Int {
  claim if succeeds {
    @experiments.get(result) is some(added) and added.evidence == evidence
  }

  if @id_of(label) is not none { fail Refusal.duplicate }
  id = @next_id
  @next_id += 1
  @experiments[id] = Experiment(label, evidence)
  id
}

pub fn Study.add_runs(edit self, id: Int, runs: [Figure]) {
  claim succeeds == (old @experiments).has(id)
  claim if succeeds and runs.size > 0 {
    @experiments.get(id) is some(rerun) and rerun.verdict is none
  }

  claim if succeeds and runs.size > 0 {
    every _, conclusion in @conclusions {
      if conclusion.rests_on(id) { conclusion.status(@experiments) == :open }
    }
  }

  // None of her other work is lost.
  claim every other, before in old @experiments { other == id or @experiments.get(other) == before }
  claim identical(@conclusions, old @conclusions)

  edit experiment = @experiments.get(id) else fail Refusal.gone
  experiment.add_runs(runs)
}

pub fn Study.judge(edit self, id: Int, verdict: Verdict, seen: Evidence) {
  claim if succeeds {
    @experiments.get(id) is some(judged) and judged.verdict == verdict and judged.evidence == seen
  }

  claim every other, before in old @experiments { other == id or @experiments.get(other) == before }

  edit experiment = @experiments.get(id) else fail Refusal.gone
  if not experiment.judge(verdict, seen) { fail Refusal.changed }
}

pub fn Study.set_note(edit self, id: Int, note: Str) {
  edit experiment = @experiments.get(id) else fail Refusal.gone
  experiment.note = note
}

// `seen` is the evidence that she began from, so that runs from another tab aren't overwritten.
pub fn Study.correct_experiment(
  edit self,
  id: Int,
  label: Label,
  evidence: Evidence,
  seen: Evidence,
) {
  claim if succeeds and evidence != seen {
    @experiments.get(id) is some(corrected) and corrected.verdict is none
  }

  claim every each, before in old @experiments { each == id or @experiments.get(each) == before }

  if @id_of(label) is some(other) and other != id { fail Refusal.duplicate }
  edit experiment = @experiments.get(id) else fail Refusal.gone
  if experiment.evidence != seen { fail Refusal.changed }
  experiment.label = label
  experiment.correct(evidence)
}

// Dropping the comparisons along with it could turn a failed conclusion into a supported one.
pub fn Study.remove_experiment(edit self, id: Int) {
  claim identical(@conclusions, old @conclusions)
  claim every each, before in old @experiments { each == id or @experiments.get(each) == before }

  if @conclusions.any((_, conclusion) => conclusion.rests_on(id)) { fail Refusal.in_use }
  @experiments.retain((other, _) => other != id)
}

// Replaces the conclusion that has this id, or with none, adds one at the end.
pub fn Study.save_conclusion(edit self, id: Int?, conclusion: Conclusion) {
  if not conclusion.comparisons.all(it => has_both_sides(it, @experiments)) { fail Refusal.gone }
  if id is some(known) {
    if not @conclusions.has(known) { fail Refusal.gone }
    @conclusions[known] = conclusion
  } else {
    @conclusions[@next_id] = conclusion
    @next_id += 1
  }
}

pub fn Study.remove_conclusion(edit self, id: Int) {
  @conclusions.retain((other, _) => other != id)
}
