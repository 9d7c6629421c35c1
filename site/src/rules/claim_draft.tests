import ./helpers { number }

test "opening a claim's form and saving it changes nothing" {
  margin = number("0.50")
  relation = each(
    Relation.higher,
    Relation.lower,
    Relation.at_least,
    Relation.at_most,
    Relation.higher_by(margin),
    Relation.lower_by(margin),
    Relation.within(margin),
  )
  right = each(Side.experiment(2), Side.number(number("-9.0")))
  conclusion = Conclusion {
    statement: "It wins.",
    comparisons: [Comparison { left: 1, relation, right }],
  }

  expect ClaimDraft.from(conclusion).conclusion(Study()) == conclusion
}

test "a margin has to be a plain number above zero" {
  row = ComparisonDraft { left: 1, kind: :within, margin: each("", "0", "-1", "10%"), right: "2" }
  expect row.comparison() fails Mistake { .. }
}
