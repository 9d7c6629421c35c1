import ./example { example_study }
import ./helpers { evidence_of }
import ./typed_runs { write_runs }

fn read_back(text: Str, extent: Extent = :whole_log) -> List<Text> {
  in_words(batches_in(read_log(text), example_study(), extent))
}

fn in_words(batches: [Batch]) -> List<Text> {
  batches.map(it => "{it.id}: {write_runs(it.runs)}, skipping {it.skipped}")
}

test "each run that's already entered is skipped once, if she asks" {
  log = "seed,Method,Dataset,Value\n1,tern,one cpu,12.40\n2,Tern,one CPU,12.4\n1,Tern,Reviews,90.0"
  expect read_back(log) == ["1: 90.0, skipping 0", "9: 12.4, skipping 1"]
  expect read_back(log, extent: :only_new)[1] == "9: 12.40, 12.4, skipping 0"
}

test "a line has to fit exactly one result, and hold a number" {
  expect read_back("method\tvalue\nUngated Tern\t70") == ["7: 70, skipping 0"]
  line =
    each("Tern,70", "Wren,70", "Ungated Tern,nan", "Ungated Tern,\"1,234\"", "Ungated Tern,7,0")
  expect read_back("method,value\n{line}") fails Mistake { .. }
}

expect read_back("") fails Mistake { .. }

type Bit = Int where 0 <= it <= 1
type Digit = Int where 0 <= it <= 3
data Line { method: Bit, dataset: Bit, metric: Bit, value: Digit }

// The results are numbered from 1 in binary, by method, dataset and metric.
fn Line.id(self) -> Int { 1 + 4 * @method + 2 * @dataset + @metric }

// Each result already has runs of 1, 1 and 2.
fn eight_results() -> Study {
  var study = Study()
  for i in 0..8 {
    label = Label { method: "M{i / 4}", dataset: "D{i / 2 % 2}", metric: "F{i % 2}" }
    study.add_experiment(label, evidence_of("1", "1 1 2"))
  }

  study
}

test "each line of a log reaches its own result" (lines: List<Line>, extent: Extent?) {
  var log = "Metric,value,seed,dataset,method"
  for seed, line in lines {
    log += "\nf{line.metric},{line.value}.0,{seed}, D{line.dataset},M{line.method}"
  }

  var expected = List<Text>(), has_new_run = false
  for id in 1..=8 {
    values = lines.filter(it => it.id() == id).map(it => it.value)
    var kept = List<Text>()
    for i, value in values {
      entered = if extent == :whole_log { [0, 2, 1, 0][value] } else { 0 }
      if values[..i].count(it => it == value) >= entered { kept.push("{value}.0") }
    }

    if kept.size > 0 { has_new_run = true }
    if values.size > 0 {
      expected.push("{id}: {kept.join(", ")}, skipping {values.size - kept.size}")
    }
  }

  expect in_words(batches_in(read_log(log), eight_results(), extent)) == expected
  draft = LogDraft { text: log, extent }
  if extent is none and lines.any(it => it.value is 1 | 2) {
    expect draft.batches(eight_results()) fails Mistake {
      message: "Say whether this is the whole log so far, or only new runs.",
    }
  } else if not has_new_run {
    expect draft.batches(eight_results()) fails Mistake {
      message: "There are no new runs in that log.",
    }
  } else {
    expect in_words(draft.batches(eight_results())) == expected
  }
}

test "a run of another metric isn't taken for the one that she has" {
  log = "method,dataset,metric,value\nTern,Reviews,F1,70"
  expect read_back(log) fails Mistake { message: "Line 2 doesn't fit any of your results." }
}

test "a no-break space hides neither a column nor a name" {
  log = "method,dataset\u{a0},value\nUngated Tern\u{a0},"
  expect read_back(log + "Patents,70\u{a0}") == ["7: 70, skipping 0"]
  expect read_back("method,dataset\u{a0},value\nUngated Tern,Reviews,70") fails Mistake { .. }
}

test "a column that could tell results apart is asked about before a line is refused" {
  var draft = LogDraft { text: "method,task,value\nTern,Reviews,90" }
  expect draft.batches(example_study()) fails Mistake {
    message: "Rename the other columns, or agree to ignore them.",
  }

  draft.set_agreed(read_log(draft.text), true)
  expect draft.batches(example_study()) fails Mistake {
    message: "Line 2 fits several results. Add a dataset or a metric column.",
  }
}

test "a log with a short line is refused by that line, whatever its columns" {
  draft = LogDraft {
    text: "method,value,{each("seed", "task")}\nUngated Tern,70,1\nUngated Tern,71",
  }

  expect draft.batches(example_study()) fails Mistake { message: "Line 3 isn't valid CSV." }
}

// With so few values, lines often agree in every cell or in all but one. Seed 0 is left blank.
data Cells { method: Bit, seed: Digit, fold: Bit, value: Bit }
data Written { cells: Cells, space: Digit, follows_blank_line: Bool }

test "a log is refused exactly when it has a seeded line twice" (
  lines: List<Written>,
  has_seeds: Bool,
  extent: Extent,
) {
  var log = "method,dataset,metric,{if has_seeds { " Seed" } else { "epoch" }},fold,value"
  var line_numbers = List<Int>(), refusal: Text? = none
  for i, line in lines {
    (cells, space) = (line.cells, ["", " ", "  ", "\u{a0}"][line.space])
    seed = if cells.seed == 0 { "" } else { "{cells.seed}" }
    row: List<Text> = ["M{cells.method}", "D0", "F0", seed, "{cells.fold}", "7{cells.value}"]
    if line.follows_blank_line { log += "\n" }
    log += "\n" + row.map(cell => space + cell + space).join(",")
    line_numbers.push(log.lines().size)

    earlier = lines[..i].find_where(it => it.cells == cells) else continue
    if has_seeds and cells.seed > 0 and refusal is none {
      refusal = "Line {line_numbers[i]} repeats line {line_numbers[earlier]}, seed and all. "
        + "Take out the repeated lines."
    }
  }

  if lines.is_empty() { refusal = "There are no new runs in that log." }
  var draft = LogDraft { text: log, extent }
  draft.set_agreed(read_log(draft.text), true)
  study = eight_results()
  batches = draft.batches(study) catch mistake {
    expect refusal == mistake.message
    return
  }

  expect refusal is none and batches.sum(it => it.runs.size) == lines.size
}
