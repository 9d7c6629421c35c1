// The commonest claim, that one method beats some others on several datasets.
import ./conclusion { Comparison }
import ./experiment { Label }
import ./relation { Relation }
import ./study { Study }
import ./typed_runs { Mistake }
import ./wording { name_of }

pub type Better = higher | lower

pub data Sweep {
  winner: Text,
  metric: Text,
  rivals: List<Text> = [],
  datasets: List<Text> = [],
  better: Better = :higher,
}

// There's one for each rival on each dataset. A result that's missing is a mistake, since to skip
// it would let "on all three" be supported by two.
pub fn Sweep.comparisons(self, study: Study) -> List<Comparison> {
  claim if succeeds {
    result.size == @rivals.size * @datasets.size and result.size > 0
  }

  if @rivals.is_empty() {
    fail Mistake { message: "Choose the methods that {@winner} beats." }
  }

  if @datasets.is_empty() {
    fail Mistake { message: "Choose the datasets that {@winner} wins on." }
  }

  if @rivals.has(@winner) { fail Mistake { message: "{@winner} can't beat itself." } }

  relation: Relation = if @better == :higher { :higher } else { :lower }
  var all = List<Comparison>()
  for rival in @rivals {
    for dataset in @datasets {
      left = find(study, Label { method: @winner, dataset, metric: @metric })
      right = find(study, Label { method: rival, dataset, metric: @metric })
      all.push(Comparison { left, relation, right: :experiment(right) })
    }
  }

  all
}

fn find(study: Study, label: Label) -> Int {
  study.id_of(label) else fail Mistake { message: "There's no result for {name_of(label)}." }
}
