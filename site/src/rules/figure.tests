import json
import ./helpers { number }

fn range_of(text: Str) -> Text { number(text).range_text() }

test "the rounding range follows the digits that were printed" {
  expect range_of("76.3") == "76.25 to 76.35"
  expect range_of("76.30") == "76.295 to 76.305"
  expect range_of("76%") == "75.5 to 76.5"
  expect range_of(".930") == "0.9295 to 0.9305"
  expect range_of("0.0") == "-0.05 to 0.05"
  expect range_of("−1.5") == "-1.55 to -1.45"
  expect range_of("12,400") == "12399.5 to 12400.5"
  expect range_of("3.2E-4") == "3.15e-4 to 3.25e-4"
  expect range_of("3.2×10^21") == "3.15e21 to 3.25e21"
}

type Places = Int where 0 <= it <= 12
type Power = Int where -40 <= it <= 99
type Mark = small_e | capital_e | times_ten

// Writes 1250 with 2 places as "12.50".
fn with_point(digits: Int, places: Int) -> Text {
  unit = 10.pow(places)
  fraction = if places > 0 { ".{(digits.abs() % unit).zero_pad(places)}" } else { "" }
  "{if digits < 0 { "-" } else { "" }}{digits.abs() / unit}{fraction}"
}

test "any range ends 5 below and 5 above, in the next place" (digits: i32, places: Places) {
  (low, high) = (Int(digits) * 10 - 5, Int(digits) * 10 + 5)
  expected = "{with_point(low, places + 1)} to {with_point(high, places + 1)}"
  text = with_point(digits, places)
  for spelling in [copy text, "{text}%", text.replace("-", "−")] {
    expect range_of(spelling) == expected
  }
}

test "a power of ten moves the range with it" (
  digits: i32,
  places: Places,
  power: Power,
  mark: Mark,
) {
  figure = number("{with_point(digits, places)}{["e", "E", "×10^"][Int(mark)]}{power}")
  range = figure.rounding_range()
  for (end, offset) in [(range.low, -5), (range.high, 5)] {
    expect end.to_float() == "{Int(digits) * 10 + offset}e{power - places - 1}".to_float()
  }
}

test "commas between thousands change neither the value nor the range" (whole: u32) {
  expect range_of("{Int(whole).with_commas()}.0") == range_of("{whole}.0")
}

test "a figure keeps its digits through a save" {
  text = each("76.30", "100.00%", ".930", "007", "−0.0", "+1.50", "12,400", "3.20E-04")
  expect json.encode(number(text)) == "\"{text}\""
  expect "{json.decode<Figure>(json.encode(number(text)))}" == text
}

test "what isn't plainly one number is refused" {
  expect Figure.read(each("", "-", ".", "n/a", "nan", "inf", "1 2", "1.2.3", "--1", "1e")) is none
  expect Figure.read(each("76,3", "0,763", "1234,567", "1.234,5")) is none
}

test "the largest and finest figures can be worked with, and none beyond them is read" {
  expect range_of("1e-59") == "0.5e-59 to 1.5e-59"
  expect number("{"9".repeat(47)}e99").value().to_float() == 1e146
  expect Figure.read(each("1e-60", "1e100", "1e-9223372036854775808")) is none
  expect Figure.read("1".repeat(51)) is none
}

test "a figure has the value that a float reader finds" (whole: i32, fraction: u16, power: i8) {
  text = "{whole}.{fraction.zero_pad(3)}e{power / 4}"
  expect number(text).value().to_float() == text.to_float()
}

test "a printed result may have a ±" {
  expect Printed.read(each(" 76.30±0.20", "76.30 +/- 0.20", "76.30+-0.20"))?.text()
    == "76.30 ± 0.20"
  expect Printed.read(each("76.3 ±", "± 0.2", "76.3 ± -0.2", "1 ± 2 ± 3")) is none
}

test "a number isn't rounded onto or past a landmark" {
  two = [number("2").value()]
  expect number("1.996").value().written_apart_from(two, Notation { places: 1 }) == "1.996"
  expect number("2.000").value().written_apart_from(two, Notation { places: 1 }) == "2.0"
  expect number("1.849").value().written_apart_from(two, Notation { places: 1 }) == "1.8"
}

fn shortened(run: Str, printed: Str) -> Text { number(run).shortened_for(number(printed)) }

test shortened {
  "64.58718266269796", "64.3" => "64.587"
  "63.8", "64.3"              => "63.8"
  "+63.810", "64.3"           => "+63.810"
  "63.8105", "64.3"           => "63.811"
  "−9.9999", "-10"            => "-10.00"
  "64.58718%", "64.3%"        => "64.587%"
  "6.458718e1", "64.3"        => "64.587"
  "6.4587e1", "64.3"          => "6.4587e1"
  "0.00031234567", "3.2e-4"   => "3.123e-4"
  "1.5e-58", "1e-59"          => "1.5e-58"
}
