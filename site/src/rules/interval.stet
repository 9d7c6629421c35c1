// Welch's 95% interval for how far one mean is above another, and what it makes of a relation.
import big { Integer }
import ./exact { Exact, Notation }
import ./figure { Figure }
import ./points {
  is_true_nowhere, is_true_throughout, nearest_threshold, overshoot_at, overshoot_beyond,
  threshold_decides,
}
import ./ratio { Ratio }
import ./relation { Relation, is_true_at, mean, total }

const max_freedom = 30

// Student's t in thousandths, for 1 to 30 degrees of freedom.
const t_table: List<Int> = [
  12706, 4303, 3182, 2776, 2571, 2447, 2365, 2306, 2262, 2228,
  2201, 2179, 2160, 2145, 2131, 2120, 2110, 2101, 2093, 2086,
  2080, 2074, 2069, 2064, 2060, 2056, 2052, 2048, 2045, 2042,
]

// All that an interval needs to know of one side's runs.
pub data Sample { average: Exact, variance: Ratio, count: Int } where count >= 2

// It takes several runs to show a variance.
pub fn sample_of(runs: [Figure]) -> Sample? {
  claim (result is none) == (runs.size < 2)
  claim if result is some(sample) {
    sample.count == runs.size
      and sample.average.ticks.value() == total(runs)
      and sample.average.parts == runs.size
  }

  if runs.size < 2 { return none }
  average = try mean(runs)

  // Each distance from the mean is multiplied by the count, so that it's a whole number of ticks.
  var squares = Integer.from_int(0)
  for run in runs {
    distance = run.ticks.mul_int(runs.size).sub(average.ticks)
    squares = squares.add(distance.mul(distance))
  }

  bottom = Integer.from_int(runs.size).mul_int(runs.size).mul_int(runs.size - 1)
  Sample { average, variance: Ratio { top: squares, bottom }, count: runs.size }
}

// It reaches equally far each way from `lead`. That distance is a square root, so it's kept and
// compared as its square, which is exact.
pub data Interval { lead: Exact, reach_squared: Ratio }

pub fn interval_between(left: Sample, right: Sample) -> Interval {
  claim result.lead == left.average.minus(right.average)

  (a, b) = (left.variance.over(left.count), right.variance.over(right.count))
  t = t_table[degrees_of_freedom(a, left.count, b, right.count) - 1]
  Interval {
    lead: left.average.minus(right.average),
    reach_squared: a.plus(b).times(t * t).over(1000 * 1000),
  }
}

fn degrees_of_freedom(a: Ratio, n: Int, b: Ratio, m: Int) -> Int {
  // With no spread, the interval is one point whatever t is.
  freedom = a.plus(b).squared().floor_div(a.squared().over(n - 1).plus(b.squared().over(m - 1)))
    else return max_freedom
  min(max_freedom, freedom.to_int() else panic("there are fewer degrees of freedom than runs"))
}

// What the runs make of a comparison.
pub type Finding = does_not_hold | unclear | holds

pub fn Interval.finding(self, relation: Relation) -> Finding {
  claim (result == :holds) == is_true_throughout(relation, self)
  claim (result == :does_not_hold) == is_true_nowhere(relation, self)

  // Noise can leave a comparison unclear, but can't turn it round.
  claim if result != :unclear {
    (result == :holds) == is_true_at(relation, @lead.ticks.value(), @lead.parts)
  }

  proof threshold_decides(relation, self)

  // Nothing is within a negative margin, which only a file that's been edited can have.
  if relation is :within(margin) and margin.ticks.sign() < 0 { return :does_not_hold }

  room = relation.room_at(@lead)
  overshoot = @overshoot(room)
  proof overshoot_at(nearest_threshold(relation, self), room, self)
  if overshoot > 0 { return :unclear }

  // A threshold that's just reached is on one side or the other, as the relation takes a tie.
  is_strict = relation is :higher | :lower
  holds_at_lead = room.ticks.sign() > 0 or (room.ticks.is_zero() and not is_strict)
  if overshoot == 0 and holds_at_lead == is_strict { return :unclear }
  if holds_at_lead { :holds } else { :does_not_hold }
}

// Returns -1, 0 or 1, as it falls short of something `room` away, ends there or reaches past it.
fn Interval.overshoot(self, room: Exact) -> Int {
  claim (result > 0) == (overshoot_beyond(room, self) > 0)
  claim (result < 0) == (overshoot_beyond(room, self) < 0)

  @reach_squared.compare(Ratio.square_of(room))
}

// As in "-1.27 to 3.27", with enough digits to show which side of each threshold an end is on.
pub fn Interval.written(self, thresholds: [Exact], coarsest: Notation) -> Text {
  // These ends are on the same side of every whole tick as the true ones.
  reach = @reach_squared.root_among(@lead.parts)
  middle = @lead.ticks.mul_int(2)
  ends = [middle.sub(reach.ticks), middle.add(reach.ticks)].map(ticks => Exact { ..reach, ticks })
  ends.map(end => to_odd_tick(end).written_apart_from(thresholds, coarsest)).join(" to ")
}

// Nothing finer than a tick can be written. A figure is an even number of ticks, so rounding to an
// odd number never lands on a threshold.
fn to_odd_tick(number: Exact) -> Exact {
  tick = Integer.from_int(1)
  below = number.in_units(tick, :floor)
  Exact { ticks: if below.magnitude.is_odd() { below } else { number.in_units(tick, :ceiling) } }
}
