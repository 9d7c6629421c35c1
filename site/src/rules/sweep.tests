import ./helpers { evidence_of }

// Each method has a result on each dataset, by each metric.
fn grid() -> Study {
  var study = Study()
  for method in ["Ours", "A", "B"] {
    for dataset in ["News", "Law"] {
      for metric in ["accuracy", "F1"] {
        study.add_experiment(Label { method, dataset, metric }, evidence_of("1", ""))
      }
    }
  }

  study
}

fn in_words(comparison: Comparison, study: Study) -> Text {
  :experiment(right) = comparison.right else panic("a sweep has no fixed numbers")
  names = [comparison.left, right].filter_map(
    id => study.experiments.get(id).map(it => name_of(it.label))
  )
  names.join(if comparison.relation == :higher { " > " } else { " < " })
}

test "the winner is set against each rival on each dataset, by the chosen metric" {
  sweep = Sweep { winner: "Ours", metric: "F1", rivals: ["A", "B"], datasets: ["Law", "News"] }
  expect sweep.comparisons(grid()).map(it => in_words(it, grid())) == [
    "Ours on Law (F1) > A on Law (F1)",
    "Ours on News (F1) > A on News (F1)",
    "Ours on Law (F1) > B on Law (F1)",
    "Ours on News (F1) > B on News (F1)",
  ]
}

test "a method can't beat itself, however it's capitalized" {
  sweep = Sweep {
    winner: "Ours",
    metric: "F1",
    rivals: ["A", each("Ours", "ours")],
    datasets: ["Law"],
  }

  expect sweep.comparisons(grid()) fails Mistake { message: "Ours can't beat itself." }
}

test "a sweep needs a rival and a dataset" {
  lone = Sweep { winner: "Ours", metric: "F1" }
  sweep = each(Sweep { ..lone, rivals: ["A"] }, Sweep { ..lone, datasets: ["Law"] })
  expect sweep.comparisons(grid()) fails Mistake { .. }
}
