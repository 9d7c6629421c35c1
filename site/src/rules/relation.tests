import ./helpers { number, numbers }

fn holds(left: Str, relation: Relation, right: Str) -> Bool {
  relation.holds(numbers(left), numbers(right))
}

test "a tie that floats would miss is a tie" {
  expect not holds("0.1 0.2", each(Relation.higher, Relation.lower), "0.15 0.150 1.5e-1")
  expect holds("0.1 0.2", each(Relation.at_least, Relation.at_most), "0.15 0.150 1.5e-1")
}

test "means are compared, and not totals or best runs" {
  expect holds("5", :higher, "1 2 9")
  expect holds("-5", :lower, "-1 -2 -9")
}

test "a margin that's met exactly is met" {
  expect holds("3 5", :higher_by(number("2")), "2")
  expect not holds("3 4.999", :higher_by(number("2")), "2")
  expect holds("2", :lower_by(number("2")), "3 5")
  expect not holds("3 5", :lower_by(number("2")), "2")
  expect holds(each("1.5", "2.5"), :within(number("0.5")), "2")
  expect not holds(each("1.49", "2.51"), :within(number("0.5")), "2")
}

test "nothing holds of no runs" {
  expect not holds("", :at_least, "") and not holds("1", :higher, "")
}

test "the extremes go by value, and not by text" {
  expect extremes(numbers("9 -20 10 -3")) == (number("-20"), number("10"))
}
