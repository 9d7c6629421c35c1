// A log of runs as it's pasted into its form, and the runs that it gives each result.
import ./agenda { Entry, entries }
import ./experiment { Label }
import ./figure { Figure }
import ./mistake { Mistake }
import ./pasted_log { LogLine, PastedLog, read_log }
import ./study { Study }
import ./wording { name_of }

// One result's runs in the log. `skipped` counts those that were left out as already entered, and
// `has_repeat` says whether any could be.
pub data Batch { key id: Int, name: Text, runs: List<Figure>, skipped: Int, has_repeat: Bool }

// Seeds aren't saved, so only she can tell an old run from a new one that scored the same.
pub table Extent | words: Str {
  whole_log      | "The whole log so far: skip the values that are already entered"
  only_new       | "Only new runs: skip nothing"
}

// `agreed_headings` are all of those that the log had when she agreed to ignore some.
pub data LogDraft { text: Text = "", extent: Extent? = none, agreed_headings: List<Text>? = none }

pub fn LogDraft.is_agreed(self, log: PastedLog) -> Bool { @agreed_headings == log.headings }

pub fn LogDraft.set_agreed(edit self, log: PastedLog, agrees: Bool) {
  @agreed_headings = if agrees { log.headings } else { none }
}

// What the form adds. Every reason to refuse a log is below, in the order that she's told them.
pub fn LogDraft.batches(self, study: Study) -> List<Batch> {
  // No line is left out, unless she has said that this is the whole log so far.
  claim if succeeds and @extent != :whole_log {
    read_log(@text) returns log
      and runs_by_id(log.lines, entries(study)) returns logged
      and has_every_line(result, logged, study)
  }

  // No column but seed is ignored, unless she has agreed to that with these very headings.
  claim if succeeds and read_log(@text) returns log {
    @agreed_headings == log.headings or every heading in log.headings {
      heading.lower_ascii() is "method" | "dataset" | "metric" | "seed" | "value"
    }
  }

  // No seeded line is added twice, whatever she has said.
  claim if succeeds {
    read_log(@text) returns log and has_no_seeded_line_twice(log.lines)
  }

  // She's asked whenever the log has a value that its result already has, and at no other time.
  claim if read_log(@text) returns log and batches_in(log, study, @extent) returns found {
    succeeds
      == (has_no_seeded_line_twice(log.lines)
        and (log.other_columns().is_empty() or @is_agreed(log))
        and (@extent is not none or not found.any(it => it.has_repeat))
        and found.any(it => it.runs.size > 0))
  }

  // It has to be CSV, with a method and a value column.
  log = read_log(@text)

  // No answer could mend a repeated line, so this comes before the questions.
  refuse_repeats(log.lines)

  // This comes next, since a wrong heading may be why a line fits several results.
  if not log.other_columns().is_empty() and not @is_agreed(log) {
    fail Mistake { message: "Rename the other columns, or agree to ignore them." }
  }

  // Each line has to hold a number, and fit just one result.
  batches = batches_in(log, study, @extent)

  if @extent is none and batches.any(it => it.has_repeat) {
    fail Mistake { message: "Say whether this is the whole log so far, or only new runs." }
  }

  if batches.all(it => it.runs.is_empty()) {
    fail Mistake { message: "There are no new runs in that log." }
  }

  batches
}

spec fn has_every_line(batches: [Batch], logged: Map<Int, List<Figure>>, study: Study) -> Bool {
  every id, _ in study.experiments {
    if logged.get(id) is some(runs) {
      any batch in batches { batch.id == id and batch.runs == runs }
    }
  }
}

spec fn has_no_seeded_line_twice(lines: [LogLine]) -> Bool {
  every later in 0..lines.size {
    every earlier in 0..later {
      if lines[earlier].is_seeded and lines[later].is_seeded {
        lines[earlier].cells != lines[later].cells
      }
    }
  }
}

fn refuse_repeats(lines: [LogLine]) {
  claim succeeds == has_no_seeded_line_twice(lines)

  var numbers = Map<List<Text>, Int>()
  for at, line in lines {
    invariant every cells: List<Text> {
      numbers.has(cells) == any i in 0..at { lines[i].is_seeded and lines[i].cells == cells }
    }

    invariant has_no_seeded_line_twice(lines[..at])

    if not line.is_seeded { continue }
    if numbers.get(line.cells) is some(earlier) {
      repeat = "Line {line.number} repeats line {earlier}, seed and all."
      fail Mistake { message: "{repeat} Take out the repeated lines." }
    }

    numbers[line.cells] = line.number
  }
}

// The form previews these before she has answered its questions.
pub fn batches_in(log: PastedLog, study: Study, extent: Extent?) -> List<Batch> {
  all = entries(study)
  logged = runs_by_id(log.lines, all)
  all.filter_map(entry => batch_for(entry, try logged.get(entry.id), extent))
}

// Each run that's already entered cancels just one line, since two runs can give the same number.
fn batch_for(entry: Entry, logged: [Figure], extent: Extent?) -> Batch {
  claim result.id == entry.id and result.runs.size + result.skipped == logged.size
  claim if extent != :whole_log { result.runs == logged }
  claim every run in result.runs { logged.has(run) }
  claim result.has_repeat == any run in logged {
    any entered in entry.experiment.evidence.runs { entered.ticks == run.ticks }
  }

  // A value that she hasn't entered is never left out, so it always reopens the verdict.
  claim every run in logged {
    result.runs.has(run) or entry.experiment.evidence.runs.any(it => it.ticks == run.ticks)
  }

  var runs = List<Figure>()
  var unmatched = copy entry.experiment.evidence.runs
  for run in logged {
    invariant every each in unmatched { entry.experiment.evidence.runs.has(each) }

    if extent == :whole_log
        and unmatched.find_where(it => it.ticks == run.ticks) is some(position) {
      _ = unmatched.remove(position)
    } else {
      runs.push(run)
    }
  }

  Batch {
    id: entry.id,
    name: name_of(entry.experiment.label),
    runs,
    skipped: logged.size - runs.size,
    has_repeat: logged.any(run => entry.experiment.evidence.runs.any(it => it.ticks == run.ticks)),
  }
}

fn runs_by_id(lines: [LogLine], all: [Entry]) -> Map<Int, List<Figure>> {
  var runs = Map<Int, List<Figure>>()
  for line in lines {
    run = run_on_line(line)
    runs.get_or_insert(id_on_line(line, all), []).push(run)
  }

  runs
}

fn run_on_line(line: LogLine) -> Figure {
  if not line.value.has(',') and Figure.read(line.value) is some(run) { return run }
  fail Mistake { message: "“{line.value}”, on line {line.number}, isn't a plain number." }
}

// Whether every column that the log has, of these three, agrees with the label on this line.
spec fn is_on_line(label: Label, line: LogLine) -> Bool {
  agrees(line.method, label.method)
    and agrees(line.dataset, label.dataset)
    and agrees(line.metric, label.metric)
}

spec fn agrees(cell: Text?, name: Str) -> Bool {
  if cell is some(text) { text.lower_ascii() == name.lower_ascii() }
}

fn id_on_line(line: LogLine, all: [Entry]) -> Int {
  claim succeeds == (all.count(it => is_on_line(it.experiment.label, line)) == 1)
  claim if succeeds {
    every entry in all {
      if is_on_line(entry.experiment.label, line) { entry.id == result }
    }
  }

  var ids = List<Int>()
  for at, entry in all {
    invariant ids.size == all[..at].count(it => is_on_line(it.experiment.label, line))
    invariant every each in all[..at] {
      if is_on_line(each.experiment.label, line) { ids.has(each.id) }
    }

    label = entry.experiment.label
    if fits(line.method, label.method)
        and fits(line.dataset, label.dataset)
        and fits(line.metric, label.metric) {
      ids.push(entry.id)
    }
  }

  match ids {
    [id] => id
    [] => fail Mistake { message: "Line {line.number} doesn't fit any of your results." }
    else => fail Mistake {
      message: "Line {line.number} fits several results. Add a dataset or a metric column.",
    }
  }
}

// A column that the log doesn't have fits anything.
fn fits(cell: Text?, name: Str) -> Bool {
  claim result == agrees(cell, name)

  (cell else return true).equals_no_case_ascii(name)
}
