// Arithmetic with no rounding. In floats, runs of 0.1 and 0.2 would beat two runs of 0.15.
import big { Integer }

// Every number is counted in ticks, and a tick is a 1 in this decimal place.
pub const tick_places = 60

// A number of ticks divided by `parts`, so that a mean is exact too.
pub data Exact { ticks: Integer, parts: Int = 1 } where parts >= 1

// How a number is written. 3.20e-4 has 2 places and an exponent of -4.
pub data Notation { places: Int, exponent: Int = 0 }
  where places >= 0 and places - exponent <= tick_places

// What a 1 in the last written place is worth, in ticks.
pub fn Notation.last_digit(self) -> Integer {
  claim result.value() == big.power(10, tick_places - @places + @exponent)

  Integer.from_int(10).pow(tick_places - @places + @exponent)
}

// The same with one more place, unless that would be finer than a tick.
pub fn Notation.finer(self) -> Notation? {
  if @places - @exponent == tick_places { return none }
  Notation { ..self, places: @places + 1 }
}

pub fn Exact.zero() -> Exact { Exact { ticks: Integer.from_int(0) } }

pub fn Exact.negated(self) -> Exact { Exact { ticks: @ticks.neg(), parts: @parts } }

pub fn Exact.plus(self, other: Exact) -> Exact { @minus(other.negated()) }

pub fn Exact.minus(self, other: Exact) -> Exact {
  Exact {
    ticks: @ticks.mul_int(other.parts).sub(other.ticks.mul_int(@parts)),
    parts: @parts * other.parts,
  }
}

pub fn Exact.halfway_to(self, other: Exact) -> Exact {
  sum = @plus(other)
  Exact { ticks: sum.ticks, parts: 2 * sum.parts }
}

// Returns -1, 0 or 1, as this is less than, equal to or greater than `other`.
pub fn Exact.compare(self, other: Exact) -> Int {
  @ticks.mul_int(other.parts).compare(other.ticks.mul_int(@parts))
}

// Floats are for drawing and for the standard deviation. They never decide a comparison.
pub fn Exact.to_float(self) -> F64 {
  one = Notation { places: 0 }.last_digit()
  @ticks.divide_to_float(one.mul_int(@parts)) else panic("no figure is too large for a float")
}

pub fn Exact.from_float(number: F64) -> Exact? {
  one = try Notation { places: 0 }.last_digit().to_float()
  Exact { ticks: try Integer.from_float((number * one).round()) }
}

// Rounds to a whole number of units, each of which is `unit` ticks.
pub fn Exact.in_units(self, unit: Integer, rounding: Round) -> Integer {
  @ticks.div_rounded(unit.mul_int(@parts), rounding) else panic("a unit isn't zero")
}

fn Exact.digits(self, notation: Notation) -> Integer { @in_units(notation.last_digit(), :half_up) }

pub fn Exact.written(self, notation: Notation) -> Text {
  rounded = @digits(notation)
  digits = rounded.abs().decimal().pad_start(notation.places + 1, fill: '0')
  point = digits.size - notation.places
  sign = if rounded.negative { "-" } else { "" }
  fraction = if notation.places > 0 { ".{digits[point..]}" } else { "" }
  exponent = if notation.exponent != 0 { "e{notation.exponent}" } else { "" }
  "{sign}{digits[..point]}{fraction}{exponent}"
}

// Adds places until rounding leaves the number on its own side of each landmark. Otherwise a lead
// of 1.996 would be shown as 2.00, beside the news that it's less than 2.
pub fn Exact.written_apart_from(self, landmarks: [Exact], coarsest: Notation) -> Text {
  var notation = coarsest
  loop {
    rounded = Exact { ticks: @digits(notation).mul(notation.last_digit()) }
    if landmarks.all(mark => rounded.compare(mark) == @compare(mark)) { break }
    notation = notation.finer() else break
  }

  @written(notation)
}

// Writes a difference, which is never rounded to zero.
pub fn Exact.written_with_sign(self, landmarks: [Exact], coarsest: Notation) -> Text {
  text = @written_apart_from(landmarks + [Exact.zero()], coarsest)
  if @ticks.sign() > 0 { "+{text}" } else { text }
}

// A stretch of the number line, with both of its ends.
pub data Span { low: Exact, high: Exact }

pub fn Span.around(middle: Exact, reach: Exact) -> Span {
  Span { low: middle.minus(reach), high: middle.plus(reach) }
}

spec fn is_at_most(a: Exact, b: Exact) -> Bool {
  a.ticks.value() * b.parts <= b.ticks.value() * a.parts
}

pub fn Span.has(self, number: Exact) -> Bool {
  claim result == (is_at_most(@low, number) and is_at_most(number, @high))

  @low.compare(number) <= 0 and number.compare(@high) <= 0
}

pub fn Span.stretch_to(edit self, number: Exact) {
  if number.compare(@low) < 0 { @low = number }
  if number.compare(@high) > 0 { @high = number }
}
