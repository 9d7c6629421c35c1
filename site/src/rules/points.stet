// What it means for a relation to be true throughout an interval, or nowhere in it, and the proof
// that one threshold decides both. Nothing here is built.
import ./exact { Exact }
import ./interval { Interval }
import ./ratio { Ratio }
import ./relation { Relation, is_true_at }

// Any fraction of ticks, however large or fine.
spec data Point { ticks: Int, parts: Int }

spec fn is_inside(point: Point, interval: Interval) -> Bool {
  distance = point.ticks * interval.lead.parts - interval.lead.ticks.value() * point.parts
  point.parts > 0
    and is_in_reach(distance, point.parts * interval.lead.parts, interval.reach_squared)
}

spec fn is_in_reach(distance: Int, parts: Int, squared: Ratio) -> Bool {
  opaque

  distance * distance * squared.bottom.value() <= squared.top.value() * parts * parts
}

pub spec fn is_true_throughout(relation: Relation, interval: Interval) -> Bool {
  opaque

  every point: Point {
    if is_inside(point, interval) { is_true_at(relation, point.ticks, point.parts) }
  }
}

pub spec fn is_true_nowhere(relation: Relation, interval: Interval) -> Bool {
  opaque

  every point: Point {
    if is_inside(point, interval) { not is_true_at(relation, point.ticks, point.parts) }
  }
}

// In ticks.
pub spec fn nearest_threshold(relation: Relation, interval: Interval) -> Int {
  match relation {
    :higher_by(margin) => margin.ticks.value()
    :lower_by(margin) => -margin.ticks.value()
    :within(margin) => if interval.lead.ticks.value() < 0 {
      -margin.ticks.value()
    } else {
      margin.ticks.value()
    }
    else => 0
  }
}

// It's positive if the interval reaches past `mark`, and zero if it ends there.
pub spec fn overshoot_of(mark: Int, interval: Interval) -> Int {
  opaque

  (parts, reach) = (interval.lead.parts, interval.reach_squared)
  gap = mark * parts - interval.lead.ticks.value()
  reach.top.value() * parts * parts - gap * gap * reach.bottom.value()
}

// The same for something that's `room` away from the lead.
pub spec fn overshoot_beyond(room: Exact, interval: Interval) -> Int {
  opaque

  reach = interval.reach_squared
  reach.top.value() * (room.parts * room.parts)
    - room.ticks.value() * room.ticks.value() * reach.bottom.value()
}

pub proof fn overshoot_at(mark: Int, room: Exact, interval: Interval) {
  spec gap = mark * interval.lead.parts - interval.lead.ticks.value()

  require room.parts == interval.lead.parts
    and (room.ticks.value() == gap or room.ticks.value() == -gap)

  claim overshoot_beyond(room, interval) == overshoot_of(mark, interval)
}

// The answer is the lead's throughout the interval, unless that reaches the far side of the nearest
// threshold. The threshold itself is on the side that the relation gives a tie.
pub proof fn threshold_decides(relation: Relation, interval: Interval) {
  spec mark = nearest_threshold(relation, interval)
  spec overshoot = overshoot_of(mark, interval)
  spec at_lead = is_true_at(relation, interval.lead.ticks.value(), interval.lead.parts)
  spec is_never_true = relation is :within(margin) and margin.ticks.value() < 0
  spec is_clear =
    is_never_true or overshoot < 0 or (overshoot == 0 and at_lead != (relation is :higher | :lower))
  claim is_true_throughout(relation, interval) == (is_clear and at_lead)
  claim is_true_nowhere(relation, interval) == (is_clear and not at_lead)
  claim if is_never_true { not at_lead }

  prove is_inside(
    Point { ticks: interval.lead.ticks.value(), parts: interval.lead.parts },
    interval,
  )
  if is_clear {
    prove every point: Point {
      if is_inside(point, interval) { is_true_at(relation, point.ticks, point.parts) == at_lead }
    } by {
      stays_on_its_side(point, mark, interval)
      if relation is :within(margin) and not is_never_true {
        prove overshoot_of(-mark, interval) <= overshoot
        stays_on_its_side(point, -mark, interval)
      }
    }
  } else {
    prove is_inside(Point { ticks: mark, parts: 1 }, interval)
    if overshoot > 0 {
      reaches_past(mark, 1, interval)
      reaches_past(mark, -1, interval)
    }
  }
}

// If the interval doesn't reach past a mark, all of it is on the same side as the lead.
proof fn stays_on_its_side(point: Point, mark: Int, interval: Interval) {
  require is_inside(point, interval)

  spec gap = mark * interval.lead.parts - interval.lead.ticks.value()
  spec overshoot = overshoot_of(mark, interval)
  claim if overshoot <= 0 and gap <= 0 { point.ticks >= mark * point.parts }
  claim if overshoot <= 0 and gap >= 0 { point.ticks <= mark * point.parts }
  claim if overshoot < 0 { point.ticks != mark * point.parts }

  spec distance = point.ticks * interval.lead.parts - interval.lead.ticks.value() * point.parts
  spec limit = gap * point.parts
  spec bottom = interval.reach_squared.bottom.value()
  prove distance * distance * bottom
    <= limit * limit * bottom + overshoot * point.parts * point.parts
  proof squares_keep_order(limit.abs(), distance.abs())
  prove if overshoot <= 0 { distance.abs() <= limit.abs() }
}

proof fn squares_keep_order(small: Int, large: Int) {
  claim if 0 <= small < large { small * small < large * large }
}

// A point just above or below a mark. It's so near that an interval which passes the mark has it.
spec fn beside(mark: Int, step: Int, interval: Interval) -> Point {
  lead = interval.lead
  gap = mark * lead.parts - lead.ticks.value()
  parts = (2 * gap.abs() + lead.parts) * lead.parts * interval.reach_squared.bottom.value()
  Point { ticks: mark * parts + step, parts }
}

proof fn reaches_past(mark: Int, step: Int, interval: Interval) {
  require overshoot_of(mark, interval) > 0 and (step == 1 or step == -1)
  claim is_inside(beside(mark, step, interval), interval)

  spec parts = interval.lead.parts
  spec gap = mark * parts - interval.lead.ticks.value()
  spec fine = beside(mark, step, interval).parts
  proof step_fits(gap, step, parts, interval.reach_squared, fine)
  spec point = beside(mark, step, interval)
  prove point.ticks * parts - interval.lead.ticks.value() * point.parts == gap * fine + step * parts
}

proof fn step_fits(gap: Int, step: Int, parts: Int, squared: Ratio, fine: Int) {
  spec (top, bottom) = (squared.top.value(), squared.bottom.value())

  require parts > 0 and (step == 1 or step == -1)
  require gap * gap * bottom < top * parts * parts
  require fine == (2 * gap.abs() + parts) * parts * bottom

  spec distance = gap * fine + step * parts
  claim fine > 0 and is_in_reach(distance, fine * parts, squared)

  prove fine > 0
  spec extra = 2 * gap * step * fine + parts
  scaling_keeps_order(extra, (2 * gap.abs() + parts) * fine, parts * bottom)

  // The step adds at most `fine * fine`, and the interval reaches at least that far past the mark.
  prove extra * parts * bottom <= fine * fine
}

proof fn scaling_keeps_order(small: Int, large: Int, factor: Int) {
  claim if small <= large and factor >= 0 { small * factor <= large * factor }
}
