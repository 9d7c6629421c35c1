// Fractions for variances, whose divisors outgrow the `parts` of an Exact. None is below zero.
import big { Integer }
import ./exact { Exact }

pub data Ratio { top: Integer, bottom: Integer } where top.sign() >= 0 and bottom.sign() > 0

// In ticks squared.
pub fn Ratio.square_of(number: Exact) -> Ratio {
  Ratio {
    top: number.ticks.mul(number.ticks),
    bottom: Integer.from_int(number.parts).mul_int(number.parts),
  }
}

pub fn Ratio.squared(self) -> Ratio { Ratio { top: @top.mul(@top), bottom: @bottom.mul(@bottom) } }

pub fn Ratio.plus(self, other: Ratio) -> Ratio {
  Ratio {
    top: @top.mul(other.bottom).add(other.top.mul(@bottom)),
    bottom: @bottom.mul(other.bottom),
  }
}

pub fn Ratio.times(self, factor: Int) -> Ratio {
  Ratio { top: @top.mul_int(factor), bottom: @bottom }
}

pub fn Ratio.over(self, divisor: Int) -> Ratio {
  Ratio { top: @top, bottom: @bottom.mul_int(divisor) }
}

// Returns -1, 0 or 1, as this is less than, equal to or greater than `other`.
pub fn Ratio.compare(self, other: Ratio) -> Int {
  @top.mul(other.bottom).compare(other.top.mul(@bottom))
}

// The quotient, rounded down. It's none if `divisor` is zero.
pub fn Ratio.floor_div(self, divisor: Ratio) -> Integer? {
  (try @top.mul(divisor.bottom).div_rem_floor(divisor.top.mul(@bottom))).quotient
}

// The square root, if that's a whole number of `parts` of a tick, or else the point midway between
// the two nearest such numbers. Either way it has twice as many parts.
pub fn Ratio.root_among(self, parts: Int) -> Exact {
  scaled = @top.mul_int(parts).mul_int(parts)
  square = scaled.div_rem_floor(@bottom) else panic("a ratio's bottom isn't zero")
  root = square.quotient.magnitude.sqrt().to_integer()
  is_exact = square.remainder.is_zero() and root.mul(root) == square.quotient
  Exact { ticks: root.mul_int(2).add_int(if is_exact { 0 } else { 1 }), parts: 2 * parts }
}
