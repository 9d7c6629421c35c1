// How the runs lie around a printed number. This informs her verdict, and never gives it.
import ./exact { Exact }
import ./experiment { Evidence }
import ./figure { Figure, is_near, last_digit_of }
import ./relation { extremes, mean, total }

// `deviation` is the sample standard deviation, which a single run doesn't have.
pub data Spread { average: Exact, lowest: Figure, highest: Figure, deviation: F64? }

pub fn spread_of(runs: [Figure]) -> Spread? {
  average = try mean(runs)
  (lowest, highest) = try extremes(runs)
  Spread { average, lowest, highest, deviation: standard_deviation(runs, average) }
}

fn standard_deviation(runs: [Figure], average: Exact) -> F64? {
  if runs.size < 2 { return none }
  var squares = 0.0
  for run in runs {
    distance = run.value().minus(average).to_float()
    squares += distance * distance
  }

  (squares / F64(runs.size - 1)).sqrt()
}

// The mean has one more place than the printed number, or as many as it takes to show whether it's
// in the rounding range, and which side of each landmark it's on.
pub fn Spread.mean_text(self, printed: Figure, landmarks: [Exact] = []) -> Text {
  range = printed.rounding_range()
  @average.written_apart_from(landmarks + [range.low, range.high], printed.finer_notation())
}

pub fn Spread.offset_text(self, printed: Figure) -> Text {
  @average.minus(printed.value()).written_with_sign([], printed.finer_notation())
}

pub fn Spread.deviation_text(self, printed: Figure) -> Text? {
  (try Exact.from_float(try @deviation)).written_apart_from(
    [Exact.zero()],
    printed.finer_notation(),
  )
}

pub table Reading   | sentence: Str {
  no_runs           | "You haven't entered any runs yet."
  wrong_scale       | "Your runs and the printed number are about 100 times apart. Is one a percentage?"
  one_run           | "One run shows no spread, so there's little to judge by."
  rounds_to_printed | "Your mean rounds to the printed number."
  overlaps          | "Your mean doesn't round to the printed number, but your runs' spread reaches it."
  all_above         | "Every run is above the rounding range."
  all_below         | "Every run is below the rounding range."
}

pub fn reading_of(evidence: Evidence) -> Reading {
  spec runs = evidence.runs
  spec figure = evidence.printed.figure
  claim (result == :no_runs) == runs.is_empty() and if result == :one_run { runs.size == 1 }
  claim if result is not :no_runs | :wrong_scale | :one_run {
    (result == :rounds_to_printed) == is_near(total(runs), runs.size, figure)
  }

  claim if result == :all_above {
    every run in runs {
      2 * (run.ticks.value() - figure.ticks.value()) > last_digit_of(figure)
    }
  }

  claim if result == :all_below {
    every run in runs {
      2 * (figure.ticks.value() - run.ticks.value()) > last_digit_of(figure)
    }
  }

  spread = spread_of(evidence.runs) else return :no_runs
  printed = evidence.printed.figure
  range = printed.rounding_range()
  if is_hundredfold(spread.average, printed.value()) { return :wrong_scale }
  if is_hundredfold(printed.value(), spread.average) { return :wrong_scale }
  if evidence.runs.size == 1 { return :one_run }
  if range.has(spread.average) { return :rounds_to_printed }
  if spread.lowest.value().compare(range.high) > 0 { return :all_above }
  if spread.highest.value().compare(range.low) < 0 { return :all_below }
  :overlaps
}

fn is_hundredfold(large: Exact, small: Exact) -> Bool {
  not small.ticks.is_zero() and 80.0 <= large.to_float() / small.to_float() <= 125.0
}
