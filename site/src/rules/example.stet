// A made-up study, caught halfway through, for a first visit to try the page on.
import ./conclusion { Comparison, Conclusion }
import ./experiment { Evidence, Label, Verdict }
import ./figure { Figure, Printed }
import ./relation { Relation }
import ./study { Paper, Study }

pub const example_title = "Tern: Sparse Adapters That Do More With Less"

pub fn example_study() -> Study {
  var study = Study()
  study.paper = Paper { title: example_title, citation: "A made-up paper, 2026" }

  fill(edit study) catch _ { panic("the example breaks a rule") }
  study
}

table Row      | method: Str    | dataset: Str     | printed: Str | runs: Str                       | verdict: Verdict? {
  tern_reviews | "Tern"         | "Reviews"        | "91.40"      | "91.32 91.55 91.38 91.29 91.46" | :matches
  full_reviews | "Full tuning"  | "Reviews"        | "90.10"      | "90.21 89.94 90.18 90.02 90.25" | :matches
  tern_tickets | "Tern"         | "Tickets"        | "84.7 ± 0.3" | "84.31 84.92 84.58 84.77 84.49" | none
  full_tickets | "Full tuning"  | "Tickets"        | "83.2 ± 0.4" | "83.05 83.61 82.88 83.34 83.17" | :matches
  tern_patents | "Tern"         | "Patents"        | "78.0"       | "77.12 77.48 76.95 77.31 77.24" | :differs
  full_patents | "Full tuning"  | "Patents"        | "76.5"       | "76.41 76.72 76.30 76.58 76.49" | :matches
  no_gate      | "Ungated Tern" | "Patents"        | "75.9"       | "77.05 76.61 77.32 76.86"       | none
  little_data  | "Tern"         | "10% of Reviews" | "88.20"      | ""                              | none
  tern_latency | "Tern"         | "one CPU"        | "12"         | "12.4 14.9"                     | :needs_runs(3)
  full_latency | "Full tuning"  | "one CPU"        | "12"         | "11.8 12.1 12.3"                | none
}

// A new study numbers its experiments from 1.
fn Row.id(self) -> Int { Int(self) + 1 }

fn Row.label(self) -> Label {
  is_timing = self is :tern_latency | :full_latency
  (metric, source) = if is_timing { ("latency in ms", "Table 3") } else { ("accuracy", "Table 2") }
  Label { method: @method, dataset: @dataset, metric, source }
}

fn fill(edit study: Study) {
  for row in Row.all {
    printed = Printed.read(row.printed) else panic("the example has a bad number")
    evidence = Evidence { printed, runs: row.runs.split(' ').list().filter_map(Figure.read) }
    study.add_experiment(row.label(), evidence)
    if row.verdict is some(verdict) { study.judge(row.id(), verdict, evidence) }
  }

  study.set_note(Row.tern_patents.id(), "Every seed falls short. The paper gives no learning rate.")
  for conclusion in conclusions() {
    study.save_conclusion(none, Conclusion { ..conclusion, basis: :noise })
  }
}

fn conclusions() -> List<Conclusion> {
  above_91 = Comparison {
    left: Row.tern_reviews.id(),
    relation: :higher,
    right: :number(number("91")),
  }

  [
    Conclusion {
      statement: "Tern beats full tuning on all three datasets.",
      comparisons: [
        compare(:tern_reviews, :higher, :full_reviews),
        compare(:tern_tickets, :higher, :full_tickets),
        compare(:tern_patents, :higher, :full_patents),
      ],
    },
    Conclusion { statement: "Tern passes 91% accuracy on Reviews.", comparisons: [above_91] },
    Conclusion {
      statement: "The gate is worth at least two points on Patents.",
      comparisons: [compare(:tern_patents, :higher_by(number("2")), :no_gate)],
    },
    Conclusion {
      statement: "Tern answers as fast as full tuning, to a millisecond.",
      comparisons: [compare(:tern_latency, :within(number("1")), :full_latency)],
    },
    Conclusion {
      statement: "With a tenth of the data, Tern is within two points of full tuning.",
      comparisons: [compare(:little_data, :within(number("2")), :full_reviews)],
    },
  ]
}

fn compare(left: Row, relation: Relation, right: Row) -> Comparison {
  Comparison { left: left.id(), relation, right: :experiment(right.id()) }
}

fn number(text: Str) -> Figure { Figure.read(text) else panic("the example has a bad number") }
