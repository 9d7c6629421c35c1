import ./conclusion { Basis, Comparison, Conclusion }
import ./experiment { Evidence, Label, Verdict }
import ./figure { Figure, Printed }
import ./pasted_table { read_table }
import ./relation { Relation }
import ./study { Study }
import ./wording { title_of }

pub fn number(text: Str) -> Figure { Figure.read(text) else panic("that isn't a figure") }

pub fn numbers(text: Str) -> List<Figure> {
  text.split(' ').list().filter(word => word != "").map(number)
}

pub fn evidence_of(printed: Str, runs: Str) -> Evidence {
  Evidence { printed: Printed.read(printed) else panic("that isn't a figure"), runs: numbers(runs) }
}

// One result, Ours on RTE, which is printed 71.2, and one claim, that it's at least 71.
pub fn rte_study(runs: Str, verdict: Verdict? = none) -> Study {
  var study = Study()
  label = Label { method: "Ours", dataset: "RTE", metric: "accuracy" }
  id = study.add_experiment(label, evidence_of("71.2", runs))
  if verdict is some(given) { answer(edit study, id, given) }
  comparison = Comparison { left: id, relation: :at_least, right: :number(number("71")) }
  study.save_conclusion(none, Conclusion { statement: "It gets 71.", comparisons: [comparison] })
  study
}

// The results have ids from 1, in this order, and each that has runs is judged to match.
pub fn judged_study(results: [(Str, Str)]) -> Study {
  var study = Study()
  for (method, runs) in results {
    evidence = evidence_of(if method == "Ours" { "72.0" } else { "71.0" }, runs)
    id = study.add_experiment(Label { method }, evidence)
    if not runs.is_empty() { answer(edit study, id, :matches) }
  }

  study
}

// The claim that result 1 stands in this relation to each of these others.
pub fn against(others: [Int], relation: Relation = :higher, basis: Basis = :noise) -> Conclusion {
  comparisons = others.map(id => Comparison { left: 1, relation, right: :experiment(id) })
  Conclusion { statement: "Ours wins.", comparisons, basis }
}

// Ours and Base, and one claim about them.
pub fn lead_study(
  ours: Str = "71 72 73",
  base: Str = "70 71 72",
  relation: Relation = :higher,
  basis: Basis = :noise,
) -> Study {
  var study = judged_study([("Ours", ours), ("Base", base)])
  study.save_conclusion(none, against([2], relation: relation, basis: basis))
  study
}

// Ours is claimed to beat each of `others`. It's clearly above A (3), perhaps above Base (2) and
// B (4), and clearly below C (5).
pub fn field_study(others: [Int], basis: Basis = :noise) -> Study {
  var study = judged_study([
    ("Ours", "71 72 73"),
    ("Base", "70 71 72"),
    ("A", "66 67 68"),
    ("B", "69 70 71"),
    ("C", "76 77 78"),
  ])
  study.save_conclusion(none, against(others, basis: basis))
  study
}

// Ours (1) is clearly above Base (2). Huge (3) has no runs, and Tiny (4) has one and no verdict.
pub fn unfinished_study() -> Study {
  var study = Study()
  for (method, printed, runs) in [
    ("Ours", "72.0", "71 72 73"),
    ("Base", "67.0", "66 67 68"),
    ("Huge", "80.10", ""),
    ("Tiny", "60.0", "59.5"),
  ] {
    study.add_experiment(Label { method }, evidence_of(printed, runs))
  }

  for id in [1, 2] { answer(edit study, id, :matches) }
  study.save_conclusion(none, against([2]))
  study
}

// Gives a verdict on a result's numbers as they stand.
pub fn answer(edit study: Study, id: Int, verdict: Verdict) {
  seen = copy (study.experiments.get(id) else panic("it isn't in the study")).evidence
  study.judge(id, verdict, seen)
}

// Each result in a pasted table, as in "Ours on News: 91.40".
pub fn table_cells(text: Str) -> List<Text> {
  read_table(text, "F1", "").map(cell => "{title_of(cell.label)}: {cell.printed}")
}

type Choice = Int where 0 <= it <= 3

// One of the ways to write a number, with the zeros and signs that a float would lose.
pub data Spelling {
  sign: Choice,
  whole: u16,
  width: Choice,
  fraction: u8?,
  zeros: Choice,
  end: Choice,
}

pub fn Spelling.text(self) -> Text { ["", "-", "−", "+"][@sign] + @unsigned() }

pub fn Spelling.unsigned(self) -> Text {
  fraction = @fraction.map(digits => ".{digits}{"0".repeat(@zeros)}") else ""
  "{@whole.zero_pad(@width)}{fraction}{["", "%", "E-04", "×10^3"][@end]}"
}
