// How one set of runs may stand to another, going by their means.
import big { Integer }
import ./exact { Exact }
import ./figure { Figure }

pub type Relation =
  | higher
  | lower
  | at_least
  | at_most
  | higher_by(Figure)
  | lower_by(Figure)
  | within(Figure)

pub spec fn total(runs: [Figure]) -> Int { runs.sum(run => run.ticks.value()) }

// Both means are multiplied by both counts, so nothing is divided.
pub spec fn is_true_of_means(relation: Relation, left: [Figure], right: [Figure]) -> Bool {
  lead = total(left) * right.size - total(right) * left.size
  left.size > 0 and right.size > 0 and is_true_at(relation, lead, left.size * right.size)
}

// What each relation means, where the left side is `lead / counts` ticks above the right.
pub spec fn is_true_at(relation: Relation, lead: Int, counts: Int) -> Bool {
  match relation {
    :higher => lead > 0
    :lower => lead < 0
    :at_least => lead >= 0
    :at_most => lead <= 0
    :higher_by(margin) => lead >= margin.ticks.value() * counts
    :lower_by(margin) => -lead >= margin.ticks.value() * counts
    :within(margin) => -margin.ticks.value() * counts <= lead <= margin.ticks.value() * counts
  }
}

pub fn mean(runs: [Figure]) -> Exact? {
  claim (result is none) == runs.is_empty()
  claim if result is some(exact) {
    exact.ticks.value() == total(runs) and exact.parts == runs.size
  }

  if runs.is_empty() { return none }
  var ticks = Integer.from_int(0)
  for run in runs { ticks = ticks.add(run.ticks) }

  Exact { ticks, parts: runs.size }
}

// How far the left mean is above the right.
pub fn lead_between(left: [Figure], right: [Figure]) -> Exact? {
  (try mean(left)).minus(try mean(right))
}

pub fn Relation.holds(self, left: [Figure], right: [Figure]) -> Bool {
  claim result == is_true_of_means(self, left, right)

  lead = lead_between(left, right) else return false
  match self {
    :higher => lead.compare(Exact.zero()) > 0
    :lower => lead.compare(Exact.zero()) < 0
    :at_least => lead.compare(Exact.zero()) >= 0
    :at_most => lead.compare(Exact.zero()) <= 0
    :higher_by(margin) => lead.compare(margin.value()) >= 0
    :lower_by(margin) => lead.negated().compare(margin.value()) >= 0
    :within(margin) =>
      lead.compare(margin.value()) <= 0 and lead.negated().compare(margin.value()) <= 0
  }
}

// How far a lead is from the nearest threshold. It's positive on the side where the relation holds.
pub fn Relation.room_at(self, lead: Exact) -> Exact {
  match self {
    :higher | :at_least => lead
    :lower | :at_most => lead.negated()
    :higher_by(margin) => lead.minus(margin.value())
    :lower_by(margin) => lead.negated().minus(margin.value())
    :within(margin) => margin.value().minus(if lead.ticks.negative { lead.negated() } else { lead })
  }
}

pub fn Relation.margin(self) -> Figure? {
  match self {
    :higher_by(margin) | :lower_by(margin) | :within(margin) => margin
    else => none
  }
}

// The lowest run and the highest.
pub fn extremes(runs: [Figure]) -> (Figure, Figure)? {
  claim (result is none) == runs.is_empty()
  claim if result is some((lowest, highest)) {
    runs.has(lowest) and runs.has(highest) and every run in runs {
      lowest.ticks.value() <= run.ticks.value() <= highest.ticks.value()
    }
  }

  var low = try runs.first(), high = try runs.first()
  for run in runs {
    if run.ticks.compare(low.ticks) < 0 { low = run }
    if run.ticks.compare(high.ticks) > 0 { high = run }
  }

  (low, high)
}

// Nothing beats itself, and two methods can't each beat the other.
pub proof fn only_one_side_wins(a: [Figure], b: [Figure]) {
  claim not Relation.higher.holds(a, a) and not Relation.lower.holds(a, a)
  claim not (Relation.higher.holds(a, b) and Relation.higher.holds(b, a))
  claim Relation.higher.holds(a, b) == Relation.lower.holds(b, a)
}

// A method that never once got above some level can't beat one that never fell below it.
pub proof fn no_win_without_a_better_run(a: [Figure], b: [Figure], level: Figure) {
  require every run in a { run.ticks.value() <= level.ticks.value() }
  require every run in b { run.ticks.value() >= level.ticks.value() }
  claim not Relation.higher.holds(a, b)

  total_is_bounded(a, level)
  total_is_bounded(b, level)
}

proof fn total_is_bounded(runs: [Figure], level: Figure) {
  spec bound = level.ticks.value()
  claim if runs.all(run => run.ticks.value() <= bound) { total(runs) <= bound * runs.size }
  claim if runs.all(run => run.ticks.value() >= bound) { total(runs) >= bound * runs.size }

  if runs.size > 0 { total_is_bounded(runs[..runs.size - 1], level) }
}
