// What's left to do in a study: the verdicts to give, and the experiments to run again.
import ./conclusion { Conclusion, Status }
import ./experiment { Experiment }
import ./study { Study }

pub data Entry { key id: Int, experiment: Experiment }

// A conclusion as the page lists it. Its `number` is its place in the study, from 1.
pub data Standing { key id: Int, number: Int, conclusion: Conclusion, status: Status }

pub fn entries(study: Study) -> List<Entry> {
  claim result.size == study.experiments.size
  claim every id, experiment in study.experiments { result.has(Entry { id, experiment }) }
  claim result.map(it => it.id) == study.experiments.keys()
  claim every each in result { study.experiments.get(each.id) == each.experiment }

  study.experiments.map((id, experiment) => Entry { id, experiment })
}

pub fn standings(study: Study) -> List<Standing> {
  // The study's own conclusions are listed, each once and in the order that she entered them.
  claim result.size == study.conclusions.size
  claim result.map(it => it.id) == study.conclusions.keys()
  claim every i, each in result {
    study.conclusions.get(each.id) == each.conclusion and each.number == i + 1
  }

  claim every each in result { each.status == each.conclusion.status(study.experiments) }

  var all = List<Standing>()
  for id, conclusion in study.conclusions {
    status = conclusion.status(study.experiments)
    all.push(Standing { id, number: all.size + 1, conclusion, status })
  }

  all
}

// The experiments with no verdict. Those that were reopened come first, and those with no runs
// last.
pub fn queue(study: Study) -> List<Entry> {
  claim is_permutation(result, entries(study).filter(it => it.experiment.verdict is none))

  unjudged = entries(study).filter(it => it.experiment.verdict is none)
  unjudged.sorted_by(it => Int(it.experiment.stage()))
}

// The experiment that follows `id`, going round to the front. It's none if there's no other.
pub fn next_after(waiting: [Entry], id: Int) -> Int? {
  position = waiting.find_where(it => it.id == id) else return waiting.first()?.id
  if waiting.size == 1 { return none }
  waiting[(position + 1) % waiting.size].id
}

// The numbers of the conclusions that rest on an experiment.
pub fn numbers_resting_on(study: Study, id: Int) -> List<Int> {
  spec all = study.conclusions.values()
  claim every i, conclusion in all { result.has(i + 1) == conclusion.rests_on(id) }
  claim every number in result { 1 <= number <= all.size }

  var numbers = List<Int>(), number = 0
  for _, conclusion in study.conclusions {
    number += 1
    if conclusion.rests_on(id) { numbers.push(number) }
  }

  numbers
}

// The experiments that she has yet to run, or that have fewer runs than she asked for, unless she
// can't run them. Those that hold up the most conclusions come first.
pub fn reruns(study: Study) -> List<Entry> {
  claim is_permutation(result, entries(study).filter(it => {
    done = it.experiment.evidence.runs.size
    it.experiment.verdict != :cant_run and (done == 0 or done < it.experiment.runs_wanted())
  }))

  needed = entries(study).filter(it => it.experiment.is_waiting_for_runs())
  needed.sorted_by(it => -numbers_resting_on(study, it.id).size)
}
