import ./example { example_study }
import ./helpers { evidence_of, numbers }
import ./report { report_of }

test "the queue takes what was reopened first, and what hasn't been run last" {
  var study = example_study()
  expect queue(study).map(it => it.id) == [3, 7, 10, 8]
  study.add_runs(9, numbers("12.2"))
  expect queue(study).map(it => it.id) == [9, 3, 7, 10, 8]
}

test "the next experiment is found by going round the queue" {
  waiting = queue(example_study())
  expect next_after(waiting, 3) == 7 and next_after(waiting, 8) == 3
  expect next_after(waiting, 1) == 3
  expect next_after(waiting[..1], 3) is none and next_after([], 3) is none
}

test "reruns that hold up more conclusions come first" {
  var study = example_study()
  expect reruns(study).map(it => it.id) == [8, 9]
  study.save_conclusion(none, standings(study)[3].conclusion)
  expect numbers_resting_on(study, 9) == [4, 6]
  expect reruns(study).map(it => it.id) == [9, 8]
}

test "conclusions are numbered by their place" {
  var study = example_study()
  first = standings(study)[0]
  study.remove_conclusion(first.id, first.conclusion)
  expect standings(study).map(it => it.number) == [1, 2, 3, 4]
  expect standings(study).map(it => it.status) == [:supported, :open, :open, :open]
}

test "deleting runs adds to the number that are still to come" {
  var study = example_study()
  seen = copy (study.experiments.get(9) else panic("it's in the example"))
  study.correct_experiment(9, seen.label, evidence_of("12", ""), seen)
  expect report_of(study).reruns.map(it => it.text)[1]
    == "not run yet, and needs 5 runs. Holds up claim 4."
}
