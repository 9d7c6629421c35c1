import ./helpers { evidence_of, number, numbers }

fn summary(printed: Str, runs: Str) -> List<Text> {
  spread = spread_of(numbers(runs)) else return []
  figure = number(printed)
  [spread.mean_text(figure), spread.offset_text(figure), spread.deviation_text(figure) else "none"]
}

test "the mean, its offset and the sample deviation follow the printed notation" {
  expect summary("4.5", "2 4 4 4 5 5 7 9") == ["5.00", "+0.50", "2.14"]
  expect summary("3.2e-4", "0.00030 0.00032") == ["3.10e-4", "-0.10e-4", "0.14e-4"]
  expect summary("7", "7") == ["7.0", "0.0", "none"]
}

test "a mean just outside the rounding range isn't shown as its edge" {
  expect summary("76.3", "76.3501 76.3503") == ["76.3502", "+0.05", "0.0001"]
}

test "each way that runs can lie has its reading" {
  expect reading_of(evidence_of("76.3", "")) == :no_runs
  expect reading_of(evidence_of("76.3", "76.3")) == :one_run
  expect reading_of(evidence_of("76.3", "76.3 76.4")) == :rounds_to_printed
  expect reading_of(evidence_of("76.30", "76.3 76.4")) == :overlaps
  expect reading_of(evidence_of("76.3", each("76.35 77", "75 76.25"))) == :overlaps
  expect reading_of(evidence_of("76.3", "76.36 77")) == :all_above
  expect reading_of(evidence_of("-76.3", "-76.36 -77")) == :all_below
  expect reading_of(evidence_of("76.3%", "0.761 0.765")) == :wrong_scale
  expect reading_of(evidence_of("0.763", "76.1")) == :wrong_scale
  expect reading_of(evidence_of("0", "0 0")) == :rounds_to_printed
}
