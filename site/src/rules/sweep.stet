// The commonest claim, that one method beats some others on several datasets.
import ./conclusion { Comparison }
import ./experiment { Label }
import ./mistake { Mistake }
import ./relation { Relation }
import ./study { Study, is_named }
import ./typed_names { distinct, is_among }
import ./wording { name_of }

pub type Better = higher | lower

pub data Sweep {
  winner: Text,
  metric: Text,
  rivals: List<Text> = [],
  datasets: List<Text> = [],
  better: Better = :higher,
}

// "All" for one metric may not be all for the next, so she has to pick again.
pub fn Sweep.set_metric(edit self, metric: Str) {
  if metric != @metric { (@metric, @rivals, @datasets) = (metric, [], []) }
}

// The names that a sweep's form offers. Its "All" buttons take the whole of a list.
pub data Choices {
  methods: List<Text>,
  metrics: List<Text>,
  rivals: List<Text>,
  datasets: List<Text>,
}

pub fn Sweep.choices(self, labels: [Label]) -> Choices {
  // "All" leaves out no dataset and no rival that has a result by this metric.
  claim every label in labels {
    if is_among(label.metric, [@metric]) { is_among(label.dataset, result.datasets) }
  }

  claim every label in labels {
    if is_among(label.metric, [@metric]) and not is_among(label.method, [@winner]) {
      is_among(label.method, result.rivals)
    }
  }

  claim not is_among(@winner, result.rivals)

  measured = labels.filter(it => it.metric.equals_no_case_ascii(@metric))
  rivals =
    distinct(measured.map(it => it.method).filter(it => not it.equals_no_case_ascii(@winner)))
  prove every rival in rivals { rival.lower_ascii() != @winner.lower_ascii() }
  Choices {
    methods: distinct(labels.map(it => it.method)),
    metrics: distinct(labels.map(it => it.metric)),
    rivals,
    datasets: distinct(measured.map(it => it.dataset)),
  }
}

// Whether a comparison says that the winner beats this rival on this dataset.
spec fn says_beats(
  comparison: Comparison,
  sweep: Sweep,
  rival: Text,
  dataset: Text,
  study: Study,
) -> Bool {
  is_named(study, comparison.left, Label { method: sweep.winner, dataset, metric: sweep.metric })
    and comparison.right is :experiment(right)
    and is_named(study, right, Label { method: rival, dataset, metric: sweep.metric })
    and match sweep.better {
      :higher => comparison.relation == :higher
      :lower => comparison.relation == :lower
    }
}

pub spec fn covers_every_pair(comparisons: [Comparison], sweep: Sweep, study: Study) -> Bool {
  every rival in sweep.rivals {
    every dataset in sweep.datasets {
      any each in comparisons { says_beats(each, sweep, rival, dataset, study) }
    }
  }
}

// There's one for each rival on each dataset. A result that's missing is a mistake, since to skip
// it would let "on all three" be supported by two.
pub fn Sweep.comparisons(self, study: Study) -> List<Comparison> {
  claim if succeeds {
    result.size == @rivals.size * @datasets.size and result.size > 0
  }

  claim if succeeds { covers_every_pair(result, self, study) }

  // A result that had to beat itself would sink the claim, whatever her runs.
  claim if succeeds {
    every each in result { each.right != :experiment(each.left) }
  }

  if @rivals.is_empty() {
    fail Mistake { message: "Choose the methods that {@winner} beats." }
  }

  if @datasets.is_empty() {
    fail Mistake { message: "Choose the datasets that {@winner} wins on." }
  }

  if @rivals.any(rival => rival.equals_no_case_ascii(@winner)) {
    fail Mistake { message: "{@winner} can't beat itself." }
  }

  relation: Relation = if @better == :higher { :higher } else { :lower }
  var all = List<Comparison>()
  for rival in @rivals {
    for dataset in @datasets {
      left = find(study, Label { method: @winner, dataset, metric: @metric })
      right = find(study, Label { method: rival, dataset, metric: @metric })
      all.push(Comparison { left, relation, right: :experiment(right) })
    }
  }

  all
}

fn find(study: Study, label: Label) -> Int {
  study.id_of(label) else fail Mistake { message: "There's no result for {name_of(label)}." }
}
