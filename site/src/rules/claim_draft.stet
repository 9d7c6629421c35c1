// A claim as it's typed into its form.
import ./conclusion { Comparison, Conclusion, Side }
import ./figure { Figure }
import ./relation { Relation }
import ./study { Study }
import ./sweep { Sweep }
import ./typed_runs { Mistake }

pub table Kind | words: Str            | has_margin: Bool {
  higher       | "is higher than"      | false
  lower        | "is lower than"       | false
  at_least     | "is at least"         | false
  at_most      | "is at most"          | false
  higher_by    | "is at least … above" | true
  lower_by     | "is at least … below" | true
  within       | "is within … of"      | true
}

// The choice for the right side that isn't an experiment's id.
pub const fixed_number = "number"

pub data ComparisonDraft {
  left: Int? = none,
  kind: Kind = :higher,
  margin: Text = "",
  right: Text = "",
  number: Text = "",
}

pub data ClaimDraft { statement: Text = "", rows: List<ComparisonDraft> = [], sweep: Sweep? = none }

pub fn ClaimDraft.from(conclusion: Conclusion) -> ClaimDraft {
  ClaimDraft { statement: conclusion.statement, rows: conclusion.comparisons.map(row_for) }
}

fn row_for(comparison: Comparison) -> ComparisonDraft {
  (right, number) = match comparison.right {
    :experiment(id) => ("{id}", Text(""))
    :number(figure) => (Text(fixed_number), "{figure}")
  }

  margin = comparison.relation.margin()?.text() else ""
  ComparisonDraft {
    left: comparison.left,
    kind: kind_of(comparison.relation),
    margin,
    right,
    number,
  }
}

table kind_of(relation: Relation) -> Kind {
  :higher       => :higher
  :lower        => :lower
  :at_least     => :at_least
  :at_most      => :at_most
  :higher_by(_) => :higher_by
  :lower_by(_)  => :lower_by
  :within(_)    => :within
}

pub fn ClaimDraft.conclusion(self, study: Study) -> Conclusion {
  if @statement.is_blank() {
    fail Mistake { message: "Write down what the paper claims." }
  }

  var comparisons = List<Comparison>()
  for i, row in @rows {
    comparisons.push(row.comparison() catch mistake {
      fail Mistake { message: "Comparison {i + 1} {mistake.message}" }
    })
  }

  if @sweep is some(sweep) { comparisons.append(sweep.comparisons(study)) }
  if comparisons.is_empty() { fail Mistake { message: "Add at least one comparison." } }
  Conclusion { statement: @statement.trim(), comparisons }
}

fn ComparisonDraft.comparison(self) -> Comparison {
  left = @left else fail Mistake { message: "needs a result to compare." }
  right = @right_side()
  if right == :experiment(left) { fail Mistake { message: "compares a result with itself." } }
  Comparison { left, relation: @relation(), right }
}

fn ComparisonDraft.right_side(self) -> Side {
  if @right == fixed_number {
    :number(Figure.read(@number.trim()) else fail Mistake { message: "needs a number." })
  } else {
    :experiment(@right.to_int() else fail Mistake { message: "needs something to compare with." })
  }
}

fn ComparisonDraft.relation(self) -> Relation {
  match @kind {
    :higher => :higher
    :lower => :lower
    :at_least => :at_least
    :at_most => :at_most
    :higher_by => :higher_by(@read_margin())
    :lower_by => :lower_by(@read_margin())
    :within => :within(@read_margin())
  }
}

// "10% higher" could mean ten points or a tenth more, so a margin can't have that sign.
fn ComparisonDraft.read_margin(self) -> Figure {
  if @margin.has('%') {
    fail Mistake { message: "needs a margin in the results' own units, with no %." }
  }

  if Figure.read(@margin.trim()) is some(margin) and margin.ticks.sign() > 0 { return margin }
  fail Mistake { message: "needs a margin that's above zero." }
}
