import ./conclusion { Status }
import ./helpers { answer, evidence_of, numbers }

fn beats(left: Int, right: Int) -> Conclusion {
  comparison = Comparison { left, relation: :higher, right: :experiment(right) }
  Conclusion { statement: "{left} beats {right}", comparisons: [comparison] }
}

// Experiments 1 to 3 each have one run of 5, and the conclusions are 1 > 2 and 2 > 3.
fn ladder() -> Study {
  var study = Study()
  for method in ["A", "B", "C"] {
    study.add_experiment(Label { method }, evidence_of("5.0", "5"))
  }

  study.save_conclusion(none, beats(1, 2))
  study.save_conclusion(none, beats(2, 3))
  study
}

type Rung = Int where 1 <= it <= 3
type Digit = Int where 0 <= it <= 9
type Step = run(Rung, Digit) | judge(Rung, Verdict) | reload

test "any session gives the statuses of a plain model" (steps: List<Step>) {
  var study = ladder()
  var totals = [5; 4], counts = [1; 4], judged = [false; 4]
  for step in steps {
    match step {
      :run(id, digit) => {
        study.add_runs(id, numbers("{digit}"))
        totals[id] += digit
        counts[id] += 1
        judged[id] = false
      }
      :judge(id, verdict) => {
        answer(edit study, id, verdict)
        judged[id] = verdict is :matches | :differs
      }
      :reload => study = json.decode<Study>(json.encode(study))
    }

    for i, conclusion in study.conclusions.values() {
      (a, b) = (i + 1, i + 2)
      wins = totals[a] * counts[b] > totals[b] * counts[a]
      closed: Status = if wins { :supported } else { :not_supported }
      expected: Status = if judged[a] and judged[b] { closed } else { :open }
      expect conclusion.status(study.experiments) == expected
    }
  }
}

test "every run of a long list arrives, in order and with its digits" {
  var study = ladder()
  typed = List.filled_by(500, i => "{i}.50")
  study.add_runs(2, numbers(typed.join(" ")))
  expect study.experiments.get(2)?.evidence == evidence_of("5.0", "5 {typed.join(" ")}")
}

test "an experiment can only be removed once no conclusion rests on it" {
  var study = ladder()
  third = Experiment(Label { method: "C" }, evidence_of("5.0", "5"))
  expect study.remove_experiment(3, third) fails Refusal.in_use
  study.remove_conclusion(5, beats(2, 3))
  study.remove_experiment(3, third)
  expect study.experiments.keys() == [1, 2]
  expect study.save_conclusion(none, beats(2, 3)) fails Refusal.gone
  expect study.save_conclusion(5, beats(2, 1)) fails Refusal.gone
}

test "a correction doesn't overwrite runs that it hadn't seen" {
  var study = ladder()
  study.add_runs(1, numbers("6"))
  seen = Experiment(Label { method: "A" }, evidence_of("5.0", "5"))
  expect study.correct_experiment(
    1,
    seen.label,
    evidence_of("5.00", "5"),
    seen,
  ) fails Refusal.changed
}

test "a result is told from another by its method, its dataset and its metric" {
  var study = Study()
  first = Label { method: "Ours", dataset: "News", metric: "accuracy", source: "Table 1" }
  other = each(
    Label { ..first, method: "Base" },
    Label { ..first, dataset: "Law" },
    Label { ..first, metric: "F1" },
    Label { ..first, metric: "" },
  )
  evidence = evidence_of("5.0", "")
  study.add_experiment(first, evidence)
  study.add_experiment(other, evidence)
  expect (study.id_of(first), study.id_of(other)) == (some(1), some(2))

  again = Label { method: "OURS", dataset: "news", metric: "Accuracy", source: "Figure 3" }
  expect study.add_experiment(again, evidence) fails Refusal.duplicate
  seen = Experiment(other, evidence)
  expect study.correct_experiment(2, again, evidence, seen) fails Refusal.duplicate
}

test "a study that was saved with no identity is read" {
  saved = json.encode(ladder())
  expect saved.contains(`"identity":"",`)
  expect json.try_decode<Study>(saved.replace(`"identity":"",`, "")) == ladder()
}

test "a file that isn't a whole study is refused" {
  saved = json.encode(ladder())
  expect json.try_decode<Study>(saved) == ladder()
  expect json.try_decode<Study>(saved.replace(`"left":2`, `"left":9`)) is none
  expect json.try_decode<Study>(`{}`) is none
}
