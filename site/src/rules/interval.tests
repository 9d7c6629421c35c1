import ./helpers { number, numbers }

fn interval_of(left: Str, right: Str) -> Interval {
  ours = sample_of(numbers(left)) else panic("there are too few runs")
  interval_between(ours, sample_of(numbers(right)) else panic("there are too few runs"))
}

fn ends(left: Str, right: Str) -> Text {
  interval_of(left, right).written([Exact.zero()], Notation { places: 2 })
}

test ends {
  "71 72 73", "70 71 72"                   => "-1.27 to 3.27"
  "71 72 73", "69 70 71"                   => "-0.27 to 4.27"
  "71 72 73", "66 67 68"                   => "2.73 to 7.27"
  "71 72 73", "76 77 78"                   => "-7.27 to -2.73"
  "71 72 73", "66 68 70 72 74"             => "-1.93 to 5.93"
  "71 72 73", "71.1 72.1 73.1"             => "-2.37 to 2.17"
  "72 72", "71.5 71.5 71.5"                => "0.50 to 0.50"
  "70 72", "58.294 58.294"                 => "0.00 to 25.41"
  "70 72", "58.2941 58.2941"               => "-0.0001 to 25.41"
  "70 72", "58.29399999999 58.29399999999" => "0.00000000001 to 25.41"
}

test "one run has no variance" { expect sample_of(numbers(each("", "72"))) is none }

// The variance of the mean is 1/(count - 1), so at 31 degrees of freedom this would be ±0.3663.
test "the degrees of freedom stop at 30" {
  interval = interval_of("-1 1 ".repeat(16), "0 0")
  expect interval.written([], Notation { places: 4 }) == "-0.3668 to 0.3668"
}

// The chance that Student's t is within ±t. With x = √freedom · tan θ, its density goes as
// cos θ to the power freedom - 1.
fn coverage(t: F64, freedom: Int) -> F64 {
  area_to((t / F64(freedom).sqrt()).atan(), freedom) / area_to(2.0 * (1.0).atan(), freedom)
}

fn area_to(angle: F64, freedom: Int) -> F64 {
  var area = 0.0
  for i in 0..5000 {
    area += (angle * (F64(i) + 0.5) / 5000.0).cos().pow(F64(freedom - 1)) * angle
  }

  area
}

test "each t in the table is the true one, to three decimals" {
  expect t_table.size == max_freedom
  for i, t in t_table {
    expect coverage((F64(t) - 0.5) / 1000.0, i + 1) < 0.95
    expect coverage((F64(t) + 0.5) / 1000.0, i + 1) > 0.95
  }
}

// What each relation makes of an interval, in the order of their type, with margins of 2.
fn findings(left: Str, right: Str) -> Text {
  two = number("2")
  relations = [
    Relation.higher,
    :lower,
    :at_least,
    :at_most,
    :higher_by(two),
    :lower_by(two),
    :within(two),
  ]
  relations.map(it => ["no", "?", "yes"][Int(interval_of(left, right).finding(it))]).join(" ")
}

// The runs -0.01 and 0.01 reach 0.12706 each way, so most of these end exactly on a threshold.
test findings {
  "0.12706 0.12706", "-0.01 0.01"   => "? no yes ? no no yes"
  "-0.12706 -0.12706", "-0.01 0.01" => "no ? ? yes no no yes"
  "0.12707 0.12707", "-0.01 0.01"   => "yes no yes no no no yes"
  "0.12705 0.12705", "-0.01 0.01"   => "? ? ? ? no no yes"
  "1.87294 1.87294", "-0.01 0.01"   => "yes no yes no ? no yes"
  "2.12706 2.12706", "-0.01 0.01"   => "yes no yes no yes no ?"
  "2.12707 2.12707", "-0.01 0.01"   => "yes no yes no yes no no"
  "-1.87294 -1.87294", "-0.01 0.01" => "no yes no yes no ? yes"
  "-2.12706 -2.12706", "-0.01 0.01" => "no yes no yes no yes ?"
  "72 72", "72 72"                  => "no no yes yes no no yes"
  "74 74", "72 72"                  => "yes no yes no yes no yes"
  "0 10", "0 10"                    => "? ? ? ? ? ? ?"
}

test "nothing is within a negative margin, however wide the interval" {
  expect interval_of("0 10", "0 10").finding(:within(number("-1"))) == :does_not_hold
}

type Digit = Int where 0 <= it <= 9
data Digits { first: Digit, second: Digit, rest: List<Digit> }

fn Digits.runs(self, unit: Str) -> Text {
  ([@first, @second] + @rest).map(it => "{it}{unit}").join(" ")
}

test "the ends that are shown give the same finding, even for the largest and smallest numbers" (
  left: Digits,
  right: Digits,
  margin: Digit,
) {
  unit = each("", "e99", "e-59")
  threshold = number("{margin}{unit}")
  interval = interval_of(left.runs(unit), right.runs(unit))
  shown = interval.written([threshold.value()], threshold.notation).split_text(" to ").list()
  reached = shown.count(end => {
    (whole, fraction) = end.cut('e').0.cut('.')
    digits = Integer.parse_decimal(whole + (fraction else "")) else panic("it isn't a number")
    digits.compare(Integer.from_int(10).pow((fraction else "").size).mul_int(margin)) >= 0
  })

  expect interval.finding(:higher_by(threshold)) == Finding.all[reached]
}
