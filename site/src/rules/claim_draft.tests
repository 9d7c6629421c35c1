import ./example { example_study }
import ./experiment { Label }
import ./helpers { Spelling, evidence_of, number }

test "opening a claim's form and saving it changes nothing" {
  margin = number("0.50")
  relation = each(
    Relation.higher,
    Relation.lower,
    Relation.at_least,
    Relation.at_most,
    Relation.higher_by(margin),
    Relation.lower_by(margin),
    Relation.within(margin),
  )
  right = each(Side.experiment(2), Side.number(number("-9.0")))
  conclusion = Conclusion {
    statement: "It wins.",
    comparisons: [Comparison { left: 1, relation, right }],
    basis: each(Basis.noise, Basis.means),
  }

  expect ClaimDraft.from(conclusion).conclusion(Study()) == conclusion
}

test "a margin has to be a plain number above zero" {
  row = ComparisonDraft { left: 1, kind: :within, margin: each("", "0", "-1", "10%"), right: "2" }
  expect row.comparison(Study()) fails Mistake { .. }
}

test "single comparisons and a sweep's all have to hold" {
  study = example_study()
  sweep = Sweep {
    winner: "Tern",
    metric: "accuracy",
    rivals: ["Full tuning"],
    datasets: ["Reviews"],
  }

  above_95 = ComparisonDraft { left: 1, right: fixed_number, number: " 95.0 " }
  draft = ClaimDraft { statement: "Tern wins.", sweep }
  expect draft.conclusion(study).status(study.experiments) == :supported

  with_both = ClaimDraft { ..draft, rows: [above_95] }.conclusion(study)
  expect with_both.status(study.experiments) == :not_supported
  expect with_both.comparisons == [
    Comparison { left: 1, relation: :higher, right: :number(number("95.0")) },
    Comparison { left: 1, relation: :higher, right: :experiment(2) },
  ]
}

test "opening the form of a claim with several comparisons keeps them all" {
  study = example_study()
  for _, conclusion in study.conclusions {
    expect ClaimDraft.from(conclusion).conclusion(study) == conclusion
  }
}

test "each choice in the form means what its words say" {
  choices = Kind.all.map(kind => {
    row = ComparisonDraft { left: 1, kind, margin: "2", right: "2" }
    passing = [7, 8, 9, 10, 11, 12, 13].filter(it => {
      row.comparison(Study()).relation.holds([number("{it}")], [number("10")])
    })

    "{kind.words} 10: {passing.map(it => "{it}").join(" ")}"
  })

  expect choices == [
    "is higher than 10: 11 12 13",
    "is lower than 10: 7 8 9",
    "is at least 10: 10 11 12 13",
    "is at most 10: 7 8 9 10",
    "is at least … above 10: 12 13",
    "is at least … below 10: 7 8",
    "is within … of 10: 8 9 10 11 12",
  ]
}

test "a fixed number is refused just when it has a % and its result has none" (
  printed: Spelling,
  reach: Spelling?,
  fixed: Spelling,
  kind: Kind,
) {
  written = printed.text() + (reach.map(it => " ± {it.unsigned()}") else "")
  var study = Study()
  left = study.add_experiment(Label { method: "Ours" }, evidence_of(written, ""))
  row = ComparisonDraft { left, kind, margin: "1", right: fixed_number, number: " {fixed.text()} " }
  draft = ClaimDraft { statement: "It's low.", rows: [row] }
  if row.number.has('%') and not written.has('%') {
    expect draft.conclusion(study) fails Mistake { .. }
  } else {
    expect draft.conclusion(study).comparisons[0].right == :number(number(fixed.text()))
  }
}
