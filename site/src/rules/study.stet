// Everything that the student has entered about one paper.
import json { Json }
import ./conclusion { Comparison, Conclusion, Experiments }
import ./experiment { Evidence, Experiment, Label, Verdict, name_one_result }
import ./figure { Figure }

pub data Paper { title: Text = "", citation: Text = "", rerun_by: Text = "" }

pub table Refusal | message: Str {
  gone            | "That has been deleted in another tab."
  changed         | "That has been changed in another tab. Look at it again."
  outdated        | "The study has changed in another tab since this form opened. Open it again."
  duplicate       | "There's already a result with that method, dataset and metric."
  in_use          | "A claim rests on this result. Take it out of that claim first."
}

pub type Study {
  // Every study counts its ids from 1, so this tells it from the others that have been open here.
  pub readonly identity: Text = "",
  pub paper: Paper = Paper {},
  pub readonly experiments: Experiments = Map(),
  pub readonly conclusions: Map<Int, Conclusion> = Map(),
  pub readonly next_id: Int,
}
  // An id is never used twice, so a new experiment can't take an old one's place in a conclusion.
  claim every id, _ in @experiments { id < @next_id }
  claim every id, _ in @conclusions { id < @next_id }
  claim every _, conclusion in @conclusions {
    every each in conclusion.comparisons { has_both_sides(each, @experiments) }
  }
  claim every pub method { @next_id >= old @next_id }
  claim every pub method except [set_identity] { @identity == old @identity }
  // Only a correction that she makes herself changes a printed number.
  claim every pub method except [correct_experiment, remove_experiment] {
    every id, before in old @experiments {
      @experiments.get(id) is some(after) and after.evidence.printed == before.evidence.printed
    }
  }
  // Only judging gives a verdict, and no verdict outlasts the evidence that it was given on.
  claim every pub method except [judge] { gives_no_verdict(old @experiments, @experiments) }
  // Only another verdict calls off the runs that she asked for.
  claim every pub method except [judge] { keeps_runs_wanted(old @experiments, @experiments) }
  // A note, a new experiment or a change to the conclusions leaves all runs and verdicts alone.
  claim every pub method except [add_runs, judge, correct_experiment, remove_experiment] {
    keeps_runs_and_verdicts(old @experiments, @experiments)
  }
  claim every pub method except [save_conclusion, remove_conclusion] {
    identical(@conclusions, old @conclusions)
  }
  // A change that's refused is refused whole.
  claim every pub method {
    if fails {
      identical(@experiments, old @experiments) and identical(@conclusions, old @conclusions)
    }
  }
  // No change makes two experiments of one result, which could then be given opposite verdicts.
  claim every pub method {
    if are_distinct(old @experiments) { are_distinct(@experiments) }
  }

pub Study is Json

pub spec fn gives_no_verdict(before: Experiments, after: Experiments) -> Bool {
  every id, now in after {
    if now.verdict is not none {
      before.get(id) is some(was) and was.verdict == now.verdict and was.evidence == now.evidence
    }
  }
}

pub spec fn keeps_runs_and_verdicts(before: Experiments, after: Experiments) -> Bool {
  every id, was in before {
    after.get(id) is some(now) and now.evidence == was.evidence and now.verdict == was.verdict
  }
}

pub spec fn keeps_runs_wanted(before: Experiments, after: Experiments) -> Bool {
  every id, now in after {
    now.runs_wanted() == if before.get(id) is some(was) { was.runs_wanted() } else { 0 }
  }
}

// Every key but `id` has the value that it had, or still has none.
pub spec fn changes_only<T: Equal>(id: Int, before: Map<Int, T>, after: Map<Int, T>) -> Bool {
  every other: Int { other == id or after.get(other) == before.get(other) }
}

pub spec fn are_distinct(experiments: Experiments) -> Bool {
  every i, a in experiments {
    every j, b in experiments { i == j or not name_one_result(a.label, b.label) }
  }
}

fn has_both_sides(comparison: Comparison, experiments: Experiments) -> Bool {
  claim result == every id: Int {
    if comparison.rests_on(id) { experiments.has(id) }
  }

  if comparison.right is :experiment(id) and not experiments.has(id) { return false }
  experiments.has(comparison.left)
}

pub fn Study.new() -> Study { Study { next_id: 1 } }

// Returns none if an id is yet to be given out, or a conclusion rests on an experiment that's
// missing.
pub fn Study.from_parts(
  paper: Paper,
  experiments: Experiments,
  conclusions: Map<Int, Conclusion>,
  next_id: Int,
) -> Study? {
  if experiments.any((id, _) => id >= next_id) { return none }
  for id, conclusion in conclusions {
    if id >= next_id { return none }
    if not conclusion.comparisons.all(it => has_both_sides(it, experiments)) { return none }
  }

  Study { paper, experiments, conclusions, next_id }
}

pub fn Study.set_identity(edit self, identity: Str) { @identity = identity }

// Going back to an earlier version mustn't free the ids that a later one has given out.
pub fn Study.skip_ids_of(edit self, later: Study) {
  claim every id, _ in later.experiments { id < @next_id }
  claim every id, _ in later.conclusions { id < @next_id }

  @next_id = max(@next_id, later.next_id)
}

pub fn Study.set_paper(edit self, paper: Paper, seen: Paper) {
  claim succeeds == (seen == old @paper)
  claim @paper == if succeeds { paper } else { old @paper }

  if @paper != seen { fail Refusal.changed }
  @paper = paper
}

// Whether the experiment with this id is the one that `label` names.
pub spec fn is_named(study: Study, id: Int, label: Label) -> Bool {
  study.experiments.get(id) is some(found) and name_one_result(found.label, label)
}

pub fn Study.id_of(self, label: Label) -> Int? {
  claim if result is some(id) { is_named(self, id, label) }
  claim (result is none) == every _, each in @experiments { not name_one_result(each.label, label) }

  for id, experiment in @experiments {
    if experiment.label.is_same_as(label) { return id }
  }

  none
}

pub fn Study.add_experiment(edit self, label: Label, evidence: Evidence) -> ignorable Int {
  claim succeeds == every _, each in old @experiments { not name_one_result(each.label, label) }
  claim if succeeds {
    @experiments.get(result) is some(added) and added.label == label and added.evidence == evidence
  }

  claim if succeeds {
    not (old @experiments).has(result) and changes_only(result, old @experiments, @experiments)
  }

  if @id_of(label) is not none { fail Refusal.duplicate }
  id = @next_id
  @next_id += 1
  @experiments[id] = Experiment(label, evidence)
  id
}

pub fn Study.add_runs(edit self, id: Int, runs: [Figure]) {
  claim succeeds == (old @experiments).has(id)
  claim if (old @experiments).get(id) is some(was) {
    @experiments.get(id) is some(now)
      and now.evidence.runs == was.evidence.runs + runs
      and (now.label, now.note) == (was.label, was.note)
      and if runs.is_empty() { now == was }
  }

  claim if succeeds and runs.size > 0 {
    @experiments.get(id) is some(rerun) and rerun.verdict is none
  }

  claim if succeeds and runs.size > 0 {
    every _, conclusion in @conclusions {
      if conclusion.rests_on(id) { conclusion.status(@experiments) == :open }
    }
  }

  // None of her other work is lost.
  claim changes_only(id, old @experiments, @experiments)

  edit experiment = @experiments.get(id) else fail Refusal.gone
  experiment.add_runs(runs)
}

pub fn Study.judge(edit self, id: Int, verdict: Verdict, seen: Evidence) {
  claim succeeds
    == ((old @experiments).get(id) is some(was)
      and was.evidence == seen
      and (verdict is :needs_runs(_) | :cant_run or seen.runs.size > 0))

  claim if succeeds {
    @experiments.get(id) is some(judged) and judged.verdict == verdict and judged.evidence == seen
  }

  claim if (old @experiments).get(id) is some(was) {
    @experiments.get(id) is some(now) and (now.label, now.note) == (was.label, was.note)
  }

  claim changes_only(id, old @experiments, @experiments)

  edit experiment = @experiments.get(id) else fail Refusal.gone
  if not experiment.judge(verdict, seen) { fail Refusal.changed }
}

pub fn Study.set_note(edit self, id: Int, note: Str) {
  claim succeeds == (old @experiments).has(id)
  claim if (old @experiments).get(id) is some(was) {
    @experiments.get(id) is some(now) and now.note == note and now.label == was.label
  }

  claim changes_only(id, old @experiments, @experiments)

  edit experiment = @experiments.get(id) else fail Refusal.gone
  experiment.note = note
}

pub fn without_notes(study: Study) -> Study {
  claim identical(result.conclusions, study.conclusions)
  claim keeps_runs_and_verdicts(study.experiments, result.experiments)

  var bare = copy study
  for id, _ in study.experiments {
    bare.set_note(id, "") catch _ { panic("it's in the copy") }
  }

  bare
}

// `seen` is what she began from, so that runs or a name from another tab aren't overwritten.
pub fn Study.correct_experiment(
  edit self,
  id: Int,
  label: Label,
  evidence: Evidence,
  seen: Experiment,
) {
  spec is_current = (old @experiments).get(id) is some(was)
    and was.label == seen.label
    and was.evidence == seen.evidence
  spec is_name_free = every other, each in old @experiments {
    other == id or not name_one_result(each.label, label)
  }

  claim if is_current and is_name_free { succeeds }
  claim if succeeds { is_current }
  claim if succeeds and (old @experiments).get(id) is some(was) {
    @experiments.get(id) is some(now)
      and (now.label, now.evidence, now.note) == (label, evidence, was.note)
      and if evidence == seen.evidence { now.verdict == was.verdict } else { now.verdict is none }
  }

  claim changes_only(id, old @experiments, @experiments)

  if @id_of(label) is some(other) and other != id { fail Refusal.duplicate }
  edit experiment = @experiments.get(id) else fail Refusal.gone
  if experiment.label != seen.label or experiment.evidence != seen.evidence { fail Refusal.changed }
  experiment.label = label
  experiment.correct(evidence)
}

// Dropping the comparisons along with it could turn a failed conclusion into a supported one.
pub fn Study.remove_experiment(edit self, id: Int, seen: Experiment) {
  spec is_in_use = any _, conclusion in old @conclusions { conclusion.rests_on(id) }
  claim fails == (is_in_use or ((old @experiments).get(id) is some(was) and was != seen))
  claim if succeeds { not @experiments.has(id) }
  claim changes_only(id, old @experiments, @experiments)

  if @conclusions.any((_, conclusion) => conclusion.rests_on(id)) { fail Refusal.in_use }
  if @experiments.get(id) is some(now) and now != seen { fail Refusal.changed }
  @experiments.retain((other, _) => other != id)
}

// Replaces the conclusion that has this id, or with none, adds one at the end. `seen` is the one
// that she began from, so that a comparison from another tab isn't dropped.
pub fn Study.save_conclusion(
  edit self,
  id: Int?,
  conclusion: Conclusion,
  seen: Conclusion? = none,
) {
  spec has_its_experiments = every each in conclusion.comparisons {
    has_both_sides(each, old @experiments)
  }

  spec has_its_place = if id is some(known) {
    (old @conclusions).get(known) is some(was) and seen == was
  }

  spec place = id else old @next_id
  claim succeeds == (has_its_experiments and has_its_place)
  claim if succeeds { @conclusions.get(place) == conclusion }
  claim if succeeds {
    @conclusions.keys() == (old @conclusions).keys() + if id is none { [place] } else { [] }
  }

  claim changes_only(place, old @conclusions, @conclusions)
  claim identical(@experiments, old @experiments)

  if not conclusion.comparisons.all(it => has_both_sides(it, @experiments)) { fail Refusal.gone }
  if id is some(known) {
    if not @conclusions.has(known) { fail Refusal.gone }
    if @conclusions.get(known) != seen { fail Refusal.changed }
    @conclusions[known] = conclusion
  } else {
    @conclusions[@next_id] = conclusion
    @next_id += 1
  }
}

pub fn Study.remove_conclusion(edit self, id: Int, seen: Conclusion) {
  claim fails == ((old @conclusions).get(id) is some(was) and was != seen)
  claim if succeeds { not @conclusions.has(id) }
  claim changes_only(id, old @conclusions, @conclusions)
  claim identical(@experiments, old @experiments)

  if @conclusions.get(id) is some(now) and now != seen { fail Refusal.changed }
  @conclusions.retain((other, _) => other != id)
}
