// Where each mark goes on a result's number line. A position is a percentage of the plot's width.
import big { Integer }
import ./exact { Exact, Notation, Span, tick_places }
import ./experiment { Evidence }
import ./figure { Figure }
import ./spread { spread_of }

// The room at each end, for the first and last labels.
const margin = 8.0

// The axis has this many steps at most, and up to one more since its ends are rounded outward.
const max_steps = 6

// Dots that are closer than this go in different rows.
const dot_width = 3.0
const dot_rows = [0, -1, 1, -2, 2]

pub data Band { from: F64, to: F64 }
pub data Mark { x: F64, label: Text, row: Int = 0 }

pub data Plot {
  axis: List<Mark>,
  printed: F64,
  rounding: Band,
  error_bar: Band?,
  runs: List<Mark>,
  spread: Band?,
  mean: F64?,
}

pub fn plot_of(evidence: Evidence) -> Plot {
  printed = evidence.printed.figure
  axis = Axis.covering(extent(evidence), printed.notation.exponent)
  spread = spread_of(evidence.runs)
  Plot {
    axis: axis.marks(),
    printed: axis.position(printed.value()),
    rounding: axis.band(printed.rounding_range()),
    error_bar: evidence.printed.error_bar().map(span => axis.band(span)),
    runs: dots(evidence.runs, axis),
    spread: spread.map(it => axis.band(Span { low: it.lowest.value(), high: it.highest.value() })),
    mean: spread.map(it => axis.position(it.average)),
  }
}

fn extent(evidence: Evidence) -> Span {
  var span = evidence.printed.figure.rounding_range()
  for run in evidence.runs { span.stretch_to(run.value()) }

  if evidence.printed.error_bar() is some(bar) {
    span.stretch_to(bar.low)
    span.stretch_to(bar.high)
  }

  span
}

fn dots(runs: [Figure], axis: Axis) -> List<Mark> {
  var placed = List<Mark>()
  for run in runs {
    x = axis.position(run.value())
    neighbors = placed.filter(dot => (dot.x - x).abs() < dot_width)
    row = dot_rows.min_by(it => neighbors.count(dot => dot.row == it)) else panic("there are rows")
    placed.push(Mark { x, label: "{run}", row })
  }

  placed
}

// It goes from `start` in `steps` steps. `start` and `step` are in ticks.
type Axis { start: Integer, step: Integer, steps: Int, notation: Notation }

fn Axis.covering(span: Span, exponent: Int) -> Axis {
  (step, zeros) = round_step(span.high.minus(span.low))
  (first, last) = (span.low.in_units(step, :floor), span.high.in_units(step, :ceiling))
  Axis {
    start: first.mul(step),
    step,
    steps: last.sub(first).to_int() else panic("an axis has few steps"),
    notation: Notation { places: max(0, tick_places + exponent - zeros), exponent },
  }
}

// The smallest step of 1, 2 or 5 and some zeros that covers the width, and how many zeros it has.
fn round_step(width: Exact) -> (Integer, Int) {
  least = width.in_units(Integer.from_int(max_steps), :ceiling)
  zeros = least.decimal().size - 1
  power = Integer.from_int(10).pow(zeros)
  for digit in [1, 2, 5] {
    if power.mul_int(digit).compare(least) >= 0 { return (power.mul_int(digit), zeros) }
  }

  (power.mul_int(10), zeros + 1)
}

fn Axis.position(self, number: Exact) -> F64 {
  length = Exact { ticks: @step.mul_int(@steps) }
  fraction = number.minus(Exact { ticks: @start }).to_float() / length.to_float()
  margin + fraction * (100.0 - 2.0 * margin)
}

fn Axis.band(self, span: Span) -> Band {
  Band { from: @position(span.low), to: @position(span.high) }
}

fn Axis.marks(self) -> List<Mark> {
  List.filled_by(@steps + 1, i => {
    number = Exact { ticks: @start.add(@step.mul_int(i)) }
    Mark { x: @position(number), label: number.written(@notation) }
  })
}
