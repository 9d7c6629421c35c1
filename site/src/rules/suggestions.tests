import ./helpers { against, answer, field_study, judged_study, lead_study, number, numbers }

fn listed(study: Study) -> Text {
  suggestions(study)
    .map(it => "{it.runs} for {study.experiments.get(it.id)?.label.method else "?"}")
    .join(", ")
}

fn suggested(ours: Str, relation: Relation, base: Str) -> Text {
  listed(lead_study(ours: ours, base: base, relation: relation))
}

test suggested {
  "71 72 73", :higher, "70 71 72"              => "6 for Ours, 6 for Base"
  "71 72 73", :lower, "70 71 72"               => "6 for Ours, 6 for Base"
  "71 72 73", :within(number("2")), "70 71 72" => "6 for Ours, 6 for Base"
  "71 72 73", :higher, "66 68 70 72 74"        => "8 for Base, 10 for Ours"
  "71 72 73 ".repeat(3), :higher, "70 71 72"   => "5 for Base"
  "71 72 73 ".repeat(20), :higher, "70 71 72"  => "4 for Base"
  "71 72 73", :higher, "71.1 72.1 73.1"        => ""
  "71 72 73", :higher, "66 67 68"              => ""
  "72", :higher, "70 71 72"                    => "2 for Ours"
  "71 73", :higher, "70"                       => "2 for Base"
  "72", :higher, "70"                          => "2 for Ours, 2 for Base"
  "72", :higher, ""                            => ""
}

// With variances of 1, 30 runs each reach 0.5272 each way, and 29 reach 0.5363.
test "30 runs each are suggested, but never 31" {
  expect suggested("71 72 73", :higher, "70.47 71.47 72.47") == "27 for Ours, 27 for Base"
  expect suggested("71 72 73", :higher, "70.48 71.48 72.48") == ""
}

test "nothing is suggested for a fixed number, or by the means alone" {
  var study = judged_study([("Ours", "70 72")])
  comparison = Comparison { left: 1, relation: :higher, right: :number(number("58.294")) }
  study.save_conclusion(none, Conclusion {
    statement: "",
    comparisons: [comparison],
    basis: :noise,
  })

  expect listed(study) == "1 for Ours"
  expect listed(lead_study(ours: each("72", "71 72 73"), basis: :means)) == ""
}

test "a claim suggests nothing once a comparison fails, even so far" {
  expect listed(field_study([3, 4, 2])) == "1 for B, 6 for Ours, 6 for Base"
  var study = field_study([3, 4, 2, 5])
  expect listed(study) == ""
  study.add_runs(5, numbers("77"))
  expect listed(study) == ""
}

test "a result has its largest number, and each claim that asks for any of its runs" {
  var study = field_study([4])
  for others in [[2, 5], [3, 3], [2, 4]] { study.save_conclusion(none, against(others)) }
  expect suggestions(study).map(it => (it.id, it.runs, it.numbers))
    == [(4, 1, [1, 4]), (1, 6, [1, 4]), (2, 6, [4])]
}

test "a claim suggests nothing while one of its results can't be run, though another claim may" {
  var study = field_study([3, 4, 2])
  id = each(2, 3)
  answer(edit study, id, :cant_run)
  expect listed(study) == ""
  study.save_conclusion(none, against([4]))
  expect suggestions(study).map(it => (it.id, it.runs, it.numbers)) == [(1, 1, [2]), (4, 1, [2])]
  answer(edit study, id, :matches)
  expect listed(study) == "1 for B, 6 for Ours, 6 for Base"
}
