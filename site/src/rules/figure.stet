// A number together with the way that it was written. 76.3 and 76.30 have the same value, but the
// second promises ten times the precision, so a figure is only ever shown and saved as its text.
import big { Integer }
import unicode
import ./exact { Exact, Notation, Span, tick_places }

const max_length = 50
const max_exponent = 99

pub type Figure {
  pub readonly written: Text,
  pub readonly ticks: Integer,
  pub readonly notation: Notation,
}

pub Figure is Shown, FromText {
  fn text(self) -> Text { @written }

  // Reads numbers as papers print them: 76.30, 76.30%, −0.5, .93, 12,400, 3.2e-4 or 3.2×10^-4.
  fn read(text: Str) -> Figure? {
    claim if result is some(figure) { figure.text() == text }
    claim if result is some(figure) and is_plain(text) {
      figure.notation == Notation { places: places_in(text) }
        and figure.ticks.value() == digits_in(text) * last_digit_of(figure)
    }

    (ticks, notation) = try read_value(text)
    Figure { written: text, ticks, notation }
  }
}

// The commonest notation, as in 76.30 or -5, with no %, commas or exponent.
spec fn is_plain(text: Str) -> Bool {
  every byte in text.bytes { byte is '0'..='9' | '.' | '-' }
}

// For -76.30, that's 2.
spec fn places_in(text: Str) -> Int { ((text.strip_prefix("-") else text).cut('.').1 else "").size }

// For -76.30, that's -7630.
spec fn digits_in(text: Str) -> Int {
  (whole, fraction) = (text.strip_prefix("-") else text).cut('.')
  magnitude = value_of_digits(whole.bytes + (fraction else "").bytes, 10)
  if text.starts_with("-") { -magnitude } else { magnitude }
}

pub fn Figure.value(self) -> Exact { Exact { ticks: @ticks } }

pub fn Figure.has_percent(self) -> Bool { @written.ends_with("%") }

// What a 1 in a figure's last written place is worth, in ticks.
pub spec fn last_digit_of(figure: Figure) -> Int {
  big.power(10, tick_places - figure.notation.places + figure.notation.exponent)
}

// Whether `ticks / parts` is at most half of the last digit away from the figure.
pub spec fn is_near(ticks: Int, parts: Int, figure: Figure) -> Bool {
  reach = last_digit_of(figure) * parts
  -reach <= 2 * (ticks - figure.ticks.value() * parts) <= reach
}

// Everything that could have been rounded to this figure. Both ends count, since a paper doesn't
// say which way it rounds a tie.
pub fn Figure.rounding_range(self) -> Span {
  spec doubled = 2 * @ticks.value()
  claim result.low.parts == 2 and result.low.ticks.value() == doubled - last_digit_of(self)
  claim result.high.parts == 2 and result.high.ticks.value() == doubled + last_digit_of(self)

  Span.around(@value(), Exact { ticks: @notation.last_digit(), parts: 2 })
}

// A mean that the paper would have printed just this way is never shown outside the range, however
// the paper rounds a tie.
pub proof fn range_has_what_rounds_to_it(figure: Figure, mean: Exact, ties: Round) {
  require ties is :half_up | :half_down | :half_even

  spec unit = figure.notation.last_digit()

  require mean.in_units(unit, ties).value() * unit.value() == figure.ticks.value()

  claim if figure.rounding_range() returns range and range.has(mean) returns is_inside { is_inside }

  prove is_near(mean.ticks.value(), mean.parts, figure)
}

// As in "76.295 to 76.305".
pub fn Figure.range_text(self) -> Text {
  (range, notation) = (@rounding_range(), @finer_notation())
  "{range.low.written(notation)} to {range.high.written(notation)}"
}

// The notation for numbers that are set beside this one, such as the ends of its rounding range.
pub fn Figure.finer_notation(self) -> Notation {
  @notation.finer() else panic("a figure is read with a place to spare")
}

// A run as the queue shows it, with at most two places beyond the printed number's.
pub fn Figure.shortened_for(self, printed: Figure) -> Text {
  notation = printed.finer_notation().finer() else return @written
  if @notation.places - @notation.exponent <= notation.places - notation.exponent {
    return @written
  }

  "{@value().written(notation)}{if @has_percent() { "%" } else { "" }}"
}

fn read_value(text: Str) -> (Integer, Notation)? {
  claim if result is some((ticks, notation)) and is_plain(text) {
    notation.places == places_in(text)
      and notation.exponent == 0
      and ticks.value() == digits_in(text) * big.power(10, tick_places - notation.places)
  }

  if text.size > max_length { return none }
  plain = (text.strip_suffix("%") else text).lower_ascii().replace("−", "-").replace("×10^", "e")

  // A plain decimal comes through each of those steps unchanged.
  prove if is_plain(text) { text.strip_suffix("%") is none }
  prove if is_plain(text) { text.lower_ascii() == text }
  prove if is_plain(text) {
    text.replace("−", "-") == text and text.replace("×10^", "e") == text
  }

  (mantissa, power) = plain.cut('e')
  prove if is_plain(text) { mantissa == text and power is none }
  exponent = try (power else "0").to_int()
  (digits, places) = try read_decimal(mantissa)
  if not (-max_exponent <= exponent <= max_exponent) { return none }
  if places - exponent >= tick_places { return none }

  notation = Notation { places, exponent }
  (digits.mul(notation.last_digit()), notation)
}

// Reads "-1,234.50" as the digits -123450, of which 2 are after the point.
fn read_decimal(text: Str) -> (Integer, Size)? {
  claim if result is some((digits, places)) and is_plain(text) {
    places == places_in(text) and digits.value() == digits_in(text)
  }

  unsigned = text.strip_prefix("-") else text.strip_prefix("+") else text
  (whole, after_point) = unsigned.cut('.')
  fraction = after_point else ""
  if whole.has(',') and not is_in_thousands(whole) { return none }

  magnitude = try big.Nat.parse_decimal(whole.replace(",", "") + fraction)
  (Integer.from_sign_and_magnitude(text.starts_with("-"), magnitude), fraction.size)
}

// A decimal comma, as in 76,3 or 0,763, mustn't be taken for a thousands separator.
fn is_in_thousands(whole: Str) -> Bool {
  groups = whole.split(',').list()
  first = groups.first() else return false
  1 <= first.size <= 3 and not first.starts_with("0") and groups[1..].all(group => group.size == 3)
}

// What a paper prints for one result, such as "76.30" or "76.30 ± 0.21".
pub data Printed { figure: Figure, plus_minus: Figure? = none }

pub Printed is Shown, FromText {
  fn text(self) -> Text {
    if @plus_minus is some(reach) { "{@figure} ± {reach}" } else { "{@figure}" }
  }

  fn read(text: Str) -> Printed? {
    plain = text.replace("+/-", "±").replace("+-", "±")
    (middle, after_sign) = plain.cut_text("±")
    figure = try Figure.read(middle.trim())
    reach_text = after_sign else return Printed { figure }
    reach = try Figure.read(reach_text.trim())
    if reach.ticks.negative { return none }
    Printed { figure, plus_minus: reach }
  }
}

// A paper's web page or PDF often has thin or no-break spaces around the ±.
pub fn Printed.read_pasted(text: Str) -> Printed? { Printed.read(unicode.words(text).join(" ")) }

// In 4.5 ± 0.2%, the sign is written once for both.
pub fn Printed.has_percent(self) -> Bool {
  @figure.has_percent() or (@plus_minus is some(reach) and reach.has_percent())
}

// The stretch that the paper's own ± covers.
pub fn Printed.error_bar(self) -> Span? { Span.around(@figure.value(), (try @plus_minus).value()) }
