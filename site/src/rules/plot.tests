import ./helpers { evidence_of }

test "the axis has round labels that cover the runs and the paper's error bar" {
  labels = plot_of(evidence_of("84.7 ± 0.3", "84.31")).axis.map(it => it.label)
  expect labels == ["84.2", "84.4", "84.6", "84.8", "85.0"]
  expect plot_of(evidence_of("0", "-14 9")).axis.map(it => it.label).join(" ")
    == "-15 -10 -5 0 5 10"
}

test "equal runs don't hide each other" {
  expect plot_of(evidence_of("5", "4 4 9 4")).runs.map(it => it.row) == [0, -1, 0, 1]
}

test "every mark is on the axis, at any scale" (printed: i16, runs: List<(i16, i8)>, power: i8) {
  words = runs.map(((digits, scale)) => "{digits}e{scale / 3}")
  plot = plot_of(evidence_of("{printed}e{power / 3}", words.join(" ")))
  positions = plot.runs.map(it => it.x) + [plot.rounding.from, plot.printed, plot.rounding.to]
  expect positions.all(x => 7.999 <= x <= 92.001)
  expect 3 <= plot.axis.size <= 8
}

test "figures too fine for a float still get a plot" {
  plot = plot_of(evidence_of(each("1e-59", "1.00000000000000000000000001"), ""))
  expect plot.rounding.to - plot.rounding.from > 50.0
}
