// A claim as it's typed into its form.
import ./conclusion { Basis, Comparison, Conclusion, Side }
import ./figure { Figure }
import ./mistake { Mistake }
import ./relation { Relation }
import ./study { Study }
import ./sweep { Sweep, covers_every_pair }

pub table Kind | words: Str            | has_margin: Bool {
  higher       | "is higher than"      | false
  lower        | "is lower than"       | false
  at_least     | "is at least"         | false
  at_most      | "is at most"          | false
  higher_by    | "is at least … above" | true
  lower_by     | "is at least … below" | true
  within       | "is within … of"      | true
}

// The choice for the right side that isn't an experiment's id.
pub const fixed_number = "number"

pub data ComparisonDraft {
  left: Int? = none,
  kind: Kind = :higher,
  margin: Text = "",
  right: Text = "",
  number: Text = "",
}

pub data ClaimDraft {
  statement: Text = "",
  rows: List<ComparisonDraft> = [],
  sweep: Sweep? = none,
  basis: Basis = :noise,
}

pub fn ClaimDraft.from(conclusion: Conclusion) -> ClaimDraft {
  claim result.rows.size == conclusion.comparisons.size and result.sweep is none
  claim result.basis == conclusion.basis

  ClaimDraft {
    statement: conclusion.statement,
    rows: conclusion.comparisons.map(row_for),
    basis: conclusion.basis,
  }
}

fn row_for(comparison: Comparison) -> ComparisonDraft {
  (right, number) = match comparison.right {
    :experiment(id) => ("{id}", Text(""))
    :number(figure) => (Text(fixed_number), "{figure}")
  }

  margin = comparison.relation.margin()?.text() else ""
  ComparisonDraft {
    left: comparison.left,
    kind: kind_of(comparison.relation),
    margin,
    right,
    number,
  }
}

table kind_of(relation: Relation) -> Kind {
  :higher       => :higher
  :lower        => :lower
  :at_least     => :at_least
  :at_most      => :at_most
  :higher_by(_) => :higher_by
  :lower_by(_)  => :lower_by
  :within(_)    => :within
}

// Whether a comparison says what a row of the form does, with its numbers as she typed them.
spec fn says_the_same(comparison: Comparison, row: ComparisonDraft) -> Bool {
  is_same_relation = match comparison.relation {
    :higher => row.kind == :higher
    :lower => row.kind == :lower
    :at_least => row.kind == :at_least
    :at_most => row.kind == :at_most
    :higher_by(margin) => row.kind == :higher_by and margin.written == row.margin.trim()
    :lower_by(margin) => row.kind == :lower_by and margin.written == row.margin.trim()
    :within(margin) => row.kind == :within and margin.written == row.margin.trim()
  }

  is_same_right = match comparison.right {
    :number(figure) => row.right == fixed_number and figure.written == row.number.trim()
    :experiment(id) => row.right.to_int() == id
  }

  row.left == comparison.left and is_same_relation and is_same_right
}

pub fn ClaimDraft.conclusion(self, study: Study) -> Conclusion {
  // Every comparison that she entered is in the conclusion, and there are no others.
  spec swept = if @sweep is some(sweep) { sweep.rivals.size * sweep.datasets.size } else { 0 }
  claim if succeeds { result.comparisons.size == @rows.size + swept }
  claim if succeeds {
    every i, row in @rows { says_the_same(result.comparisons[i], row) }
  }

  claim if succeeds and @sweep is some(sweep) {
    covers_every_pair(result.comparisons[@rows.size..], sweep, study)
  }

  claim if succeeds {
    result.statement == @statement.trim() and result.basis == @basis
  }

  claim if succeeds {
    every each in result.comparisons { not each.has_stray_percent(study.experiments) }
  }

  if @statement.is_blank() {
    fail Mistake { message: "Write down what the paper claims." }
  }

  var comparisons = List<Comparison>()
  for i, row in @rows {
    comparisons.push(row.comparison(study) catch mistake {
      fail Mistake { message: "Comparison {i + 1} {mistake.message}" }
    })
  }

  if @sweep is some(sweep) { comparisons.append(sweep.comparisons(study)) }
  if comparisons.is_empty() { fail Mistake { message: "Add at least one comparison." } }
  Conclusion { statement: @statement.trim(), comparisons, basis: @basis }
}

fn ComparisonDraft.comparison(self, study: Study) -> Comparison {
  claim if succeeds { says_the_same(result, self) }
  claim if succeeds { not result.has_stray_percent(study.experiments) }

  // "At least as high as itself", or "-2 above", would be supported without her method doing well.
  claim if succeeds { result.right != :experiment(result.left) }
  claim if succeeds and result.relation.margin() is some(margin) { margin.ticks.value() > 0 }

  left = @left else fail Mistake { message: "needs a result to compare." }
  right = @right_side()
  if right == :experiment(left) { fail Mistake { message: "compares a result with itself." } }
  comparison = Comparison { left, relation: @relation(), right }
  if comparison.has_stray_percent(study.experiments) {
    fail Mistake {
      message: "needs a number in the result's own units, since that's printed with no %.",
    }
  }

  comparison
}

fn ComparisonDraft.right_side(self) -> Side {
  if @right == fixed_number {
    :number(Figure.read(@number.trim()) else fail Mistake { message: "needs a number." })
  } else {
    :experiment(@right.to_int() else fail Mistake { message: "needs something to compare with." })
  }
}

fn ComparisonDraft.relation(self) -> Relation {
  match @kind {
    :higher => :higher
    :lower => :lower
    :at_least => :at_least
    :at_most => :at_most
    :higher_by => :higher_by(@read_margin())
    :lower_by => :lower_by(@read_margin())
    :within => :within(@read_margin())
  }
}

// "10% higher" could mean ten points or a tenth more, so a margin can't have that sign.
fn ComparisonDraft.read_margin(self) -> Figure {
  if @margin.has('%') {
    fail Mistake { message: "needs a margin in the results' own units, with no %." }
  }

  if Figure.read(@margin.trim()) is some(margin) and margin.ticks.sign() > 0 { return margin }
  fail Mistake { message: "needs a margin that's above zero." }
}
