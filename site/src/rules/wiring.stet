// The layout of the map that joins each result to the claims that rest on it.
import ./agenda { Entry, standings }
import ./experiment { Stage }
import ./study { Study }

// `from` and `to` are the heights of its ends, as percentages of the map's height.
pub data Wire { experiment_id: Int, conclusion_id: Int, stage: Stage, from: F64, to: F64 }

pub data Wiring { sources: List<Entry>, wires: List<Wire> }

pub fn wiring_of(study: Study) -> Wiring {
  (sources, targets) = (in_order_of_mention(study), standings(study))
  var wires = List<Wire>()
  for j, target in targets {
    for i, source in sources {
      if not target.conclusion.rests_on(source.id) { continue }
      (from, to) = (middle_of_row(i, sources.size), middle_of_row(j, targets.size))
      stage = source.experiment.stage()
      wires.push(Wire { experiment_id: source.id, conclusion_id: target.id, stage, from, to })
    }
  }

  Wiring { sources, wires }
}

// In this order, wires only cross where claims share a result.
fn in_order_of_mention(study: Study) -> List<Entry> {
  var mentioned = List<Entry>()
  for id in study.conclusions.values().flat_map(it => it.experiment_ids()) {
    if study.experiments.get(id) is some(experiment) and not mentioned.any(it => it.id == id) {
      mentioned.push(Entry { id, experiment })
    }
  }

  mentioned
}

fn middle_of_row(index: Int, count: Int) -> F64 { (F64(index) + 0.5) * 100.0 / F64(count) }
