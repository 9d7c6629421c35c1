import json
import ./agenda { entries, queue, standings }
import ./conclusion { Basis, Comparison, Status }
import ./figure { Printed }
import ./helpers { number }
import ./relation { Relation }
import ./report { report_of }
import ./suggestions { suggestions }

// A place in a list, which wraps around, so that steps often meet at one result.
type Place = Int where 0 <= it <= 3
type Digit = Int where 0 <= it <= 4
type Test = higher | lower | at_least | at_most | higher_by_1 | lower_by_1 | within_1
type Against = place(Place) | fixed(Digit)
data Row { left: Place, kind: Test, right: Against }

type Step =
  | add(printed: Digit, runs: List<Digit>)
  | log(List<(Place, List<Digit>)>)
  | judge(Place, Verdict)
  | judge_all(Verdict)
  | note(Place)
  | correct(Place, printed: Digit, drops_a_run: Bool)
  | remove(Place)
  | write_claim(replaced: Place?, first: Row, second: Row?, basis: Basis)
  | remove_claim(Place)
  | reload

// The brief, in plain lists and small whole numbers. It shares no code with the rules.
data PlainResult {
  id: Int,
  printed: Int,
  runs: List<Int>,
  verdict: Verdict? = none,
  wanted: Int = 0,
  has_note: Bool = false,
}

data PlainRow { left: Int, kind: Test, right: Int?, fixed: Int = 0 }
data PlainClaim { id: Int, rows: List<PlainRow>, basis: Basis }
data Model { results: List<PlainResult> = [], claims: List<PlainClaim> = [], next_id: Int = 1 }

fn Model.result_of(self, id: Int) -> PlainResult {
  @results.first_where(it => it.id == id) else panic("a claim has lost a result")
}

fn Model.holds(self, row: PlainRow) -> Bool {
  left = @result_of(row.left).runs
  right: List<Int> = if row.right is some(id) { @result_of(id).runs } else { [row.fixed] }
  (lead, one) = (left.sum() * right.size - right.sum() * left.size, left.size * right.size)
  match row.kind {
    :higher => lead > 0
    :lower => lead < 0
    :at_least => lead >= 0
    :at_most => lead <= 0
    :higher_by_1 => lead >= one
    :lower_by_1 => lead <= -one
    :within_1 => lead.abs() <= one
  }
}

const student_t = [
  12.706, 4.303, 3.182, 2.776, 2.571, 2.447, 2.365, 2.306, 2.262, 2.228, 2.201, 2.179, 2.160, 2.145,
  2.131, 2.120, 2.110, 2.101, 2.093, 2.086, 2.080, 2.074, 2.069, 2.064, 2.060, 2.056, 2.052, 2.048,
  2.045, 2.042,
]

// Floats will do for numbers this small, if what's within this of a whole number is taken as one.
fn snapped(x: F64) -> F64 {
  if (x - x.round()).abs() < 1e-9 { x.round() } else { x }
}

fn average(runs: [Int]) -> F64 { F64(runs.sum()) / F64(runs.size) }

fn variance(runs: [Int]) -> F64 {
  F64(runs.size * runs.sum(it => it * it) - runs.sum() * runs.sum())
    / F64(runs.size * (runs.size - 1))
}

// The interval, were each result brought up to `count` runs.
fn Model.ends(self, row: PlainRow, count: Int) -> (F64, F64) {
  left = @result_of(row.left).runs
  n = F64(max(count, left.size))
  a = variance(left) / n
  var lead = average(left) - F64(row.fixed), b = 0.0, divisor = a * a / (n - 1.0)
  if row.right is some(id) {
    right = @result_of(id).runs
    m = F64(max(count, right.size))
    (lead, b) = (average(left) - average(right), variance(right) / m)
    divisor += b * b / (m - 1.0)
  }

  if a + b == 0.0 { return (lead, lead) }
  freedom = snapped((a + b) * (a + b) / divisor).floor().to_int_clamped(0, 30)
  reach = student_t[freedom - 1] * (a + b).sqrt()
  (snapped(lead - reach), snapped(lead + reach))
}

// Whether it's true throughout its interval or nowhere in it, or none if neither.
fn Model.is_clearly(self, row: PlainRow, count: Int = 0) -> Bool? {
  if row.ids().any(id => @result_of(id).runs.size == 1) { return none }
  (low, high) = @ends(row, count)

  // The answer can only change at a threshold.
  answers = [low, high, -1.0, 0.0, 1.0].filter(x => low <= x <= high).map(x => match row.kind {
    :higher => x > 0.0
    :lower => x < 0.0
    :at_least => x >= 0.0
    :at_most => x <= 0.0
    :higher_by_1 => x >= 1.0
    :lower_by_1 => x <= -1.0
    :within_1 => x.abs() <= 1.0
  })

  if answers.has(true) and answers.has(false) { none } else { answers[0] }
}

fn PlainRow.ids(self) -> List<Int> {
  if @right is some(id) { [@left, id] } else { [@left] }
}

fn PlainClaim.ids(self) -> List<Int> { @rows.map(it => it.left) + @rows.filter_map(it => it.right) }

fn Model.status(self, plain: PlainClaim) -> Status {
  if plain.ids().any(id => @result_of(id).verdict is none | some(:needs_runs(_) | :cant_run)) {
    return :open
  }

  if plain.basis == :means {
    return if plain.rows.all(row => @holds(row)) { :supported } else { :not_supported }
  }

  if plain.rows.any(row => @is_clearly(row) == false) { return :not_supported }
  if plain.rows.any(row => @is_clearly(row) is none) { :inconclusive } else { :supported }
}

// How many more runs of a result a claim suggests.
fn Model.suggested(self, plain: PlainClaim, result_id: Int) -> Int {
  rows = plain.rows.filter(row => row.ids().all(id => @result_of(id).runs.size > 0))
  if plain.basis == :means or rows.any(row => @is_clearly(row) == false) { return 0 }
  if plain.ids().any(id => @result_of(id).verdict == :cant_run) { return 0 }
  done = @result_of(result_id).runs.size
  var most = 0
  for row in rows.filter(it => it.ids().has(result_id) and @is_clearly(it) is none) {
    if done == 1 { most = 2 }
    enough = List.filled_by(31, i => i).first_where(it => @is_clearly(row, count: it) is not none)
    if enough is some(count) { most = max(most, count - done) }
  }

  most
}

fn Model.suggestions(self) -> List<(Int, Int, List<Int>)> {
  all = @results.map(plain => {
    counts = @claims.map(it => @suggested(it, plain.id))
    numbers = List.filled_by(counts.size, i => i + 1).filter(it => counts[it - 1] > 0)
    (counts.max() else 0, plain.id, numbers)
  })

  all.filter(it => it.0 > 0).sorted()
}

fn Model.at(self, place: Place) -> edit PlainResult { @results[place % @results.size] }

fn Model.row_for(self, row: Row) -> PlainRow {
  left = @at(row.left).id
  match row.right {
    :place(place) => PlainRow { left, kind: row.kind, right: @at(place).id }
    :fixed(fixed) => PlainRow { left, kind: row.kind, right: none, fixed }
  }
}

fn figures(runs: [Int]) -> List<Figure> { runs.map(run => number("{run}")) }

fn PlainResult.label(self) -> Label { Label { method: "M{@id}" } }

fn PlainResult.evidence(self) -> Evidence {
  Evidence { printed: Printed { figure: number("{@printed}.0") }, runs: figures(@runs) }
}

table relation_for(kind: Test) -> Relation {
  :higher      => :higher
  :lower       => :lower
  :at_least    => :at_least
  :at_most     => :at_most
  :higher_by_1 => :higher_by(number("1"))
  :lower_by_1  => :lower_by(number("1"))
  :within_1    => :within(number("1"))
}

fn PlainRow.comparison(self) -> Comparison {
  Comparison {
    left: @left,
    relation: relation_for(@kind),
    right: if @right is some(id) { :experiment(id) } else { :number(number("{@fixed}")) },
  }
}

fn PlainClaim.conclusion(self) -> Conclusion {
  Conclusion { statement: "C{@id}", comparisons: @rows.map(it => it.comparison()), basis: @basis }
}

fn stored(study: Study, id: Int) -> Experiment {
  study.experiments.get(id) else panic("the study has lost a result")
}

fn is_accepted(change: Change, edit study: Study) -> Bool {
  change.apply(edit study) catch _ { return false }
  true
}

// Takes a step in both. The model always keeps a result, so that a Place has one to name.
fn take_step(step: Step, edit model: Model, edit study: Study) {
  match step {
    :add(printed, runs) => {
      added = PlainResult { id: model.next_id, printed, runs: runs.map(it => Int(it)) }
      new = NewExperiment { label: added.label(), evidence: added.evidence() }
      expect is_accepted(:add_experiments([new]), edit study)
      model.results.push(added)
      model.next_id += 1
    }
    :log(lines) => {
      var batches = List<NewRuns>()
      for (place, digits) in lines {
        runs = digits.map(it => Int(it))
        batches.push(NewRuns { id: model.at(place).id, runs: figures(runs) })
        model.at(place).runs += runs
        if runs.size > 0 { model.at(place).verdict = none }
      }

      expect is_accepted(:add_runs(batches), edit study)
    }
    :judge(place, verdict) => judge_both(edit model.at(place), verdict, edit study)
    :judge_all(verdict) => for edit each in model.results {
      judge_both(edit each, verdict, edit study)
    }
    :note(place) => {
      expect is_accepted(:set_note(model.at(place).id, "Slow."), edit study)
      model.at(place).has_note = true
    }
    :correct(place, printed, drops_a_run) => {
      edit plain = model.at(place)
      seen = stored(study, plain.id)
      if printed != plain.printed { plain.verdict = none }
      plain.printed = printed
      if drops_a_run and plain.runs.pop() is not none { plain.verdict = none }
      expect is_accepted(
        :correct_experiment(plain.id, plain.label(), plain.evidence(), seen),
        edit study,
      )
    }
    :remove(place) => if model.results.size > 1 {
      id = model.at(place).id
      is_free = not model.claims.any(it => it.ids().has(id))
      expect is_accepted(:remove_experiment(id, stored(study, id)), edit study) == is_free
      if is_free { model.results.retain(it => it.id != id) }
    }
    :write_claim(replaced, first, second, basis) => {
      var rows: List<PlainRow> = [model.row_for(first)]
      if second is some(row) { rows.push(model.row_for(row)) }
      if replaced is some(place) and edit model.claims.get(place) is some(plain) {
        seen = plain.conclusion()
        (plain.rows, plain.basis) = (rows, basis)
        expect is_accepted(:save_conclusion(plain.id, plain.conclusion(), seen), edit study)
      } else {
        added = PlainClaim { id: model.next_id, rows, basis }
        expect is_accepted(:save_conclusion(none, added.conclusion(), none), edit study)
        model.claims.push(added)
        model.next_id += 1
      }
    }
    :remove_claim(place) => if place < model.claims.size {
      removed = model.claims.remove(place)
      expect is_accepted(:remove_conclusion(removed.id, removed.conclusion()), edit study)
    }
    :reload => study = json.decode<Study>(json.encode(study))
  }
}

fn judge_both(edit plain: PlainResult, verdict: Verdict, edit study: Study) {
  is_allowed = plain.runs.size > 0 or verdict is :needs_runs(_) | :cant_run
  expect is_accepted(:judge(plain.id, verdict, plain.evidence()), edit study) == is_allowed
  if not is_allowed { return }
  plain.verdict = verdict
  plain.wanted = if verdict is :needs_runs(count) { plain.runs.size + count } else { 0 }
}

fn expect_agreement(model: Model, study: Study) {
  expect entries(study).map(it => (it.id, it.experiment.evidence, it.experiment.verdict))
    == model.results.map(it => (it.id, it.evidence(), it.verdict))
  expect standings(study).map(it => (it.conclusion, it.status))
    == model.claims.map(it => (it.conclusion(), model.status(it)))

  unjudged = model.results.filter(it => it.verdict is none)
  runnable = model.results.filter(it => it.verdict != :cant_run)
  to_run = runnable.filter(it => it.runs.is_empty() or it.runs.size < it.wanted)
  told = report_of(study)
  expect queue(study).map(it => it.id).sorted() == unjudged.map(it => it.id)
  expect told.reruns.map(it => it.id).sorted() == to_run.map(it => it.id)
  expect told.unjudged.map(it => it.id).sorted()
    == unjudged.filter(it => not to_run.has(it)).map(it => it.id)
  expect told.unrunnable.map(it => (it.id, it.text.ends_with("Slow.")))
    == model.results.filter(it => it.verdict == :cant_run).map(it => (it.id, it.has_note))
  expect told.notes.map(it => it.id) == runnable.filter(it => it.has_note).map(it => it.id)

  expect suggestions(study).map(it => (it.runs, it.id, it.numbers)) == model.suggestions()

  counts = Status.all.map(status => model.claims.count(it => model.status(it) == status))
  expect model.claims.is_empty()
    or told.summary.ends_with(
      ": {counts[0]} supported, {counts[1]} not supported, {counts[2]} inconclusive, {counts[3]} open."
    )
}

test "any changes give the results, statuses and reruns of a plain model" (
  row: Row,
  basis: Basis,
  steps: List<Step>,
) {
  opening: List<Step> = [
    :add(1, [1, 2]),
    :add(2, [2]),
    :add(3, [0, 4, 2]),
    :write_claim(none, row, none, basis),
    :judge_all(:matches),
  ]
  var model = Model {}, study = Study()
  for step in opening + steps {
    take_step(step, edit model, edit study)
    expect_agreement(model, study)
  }
}
