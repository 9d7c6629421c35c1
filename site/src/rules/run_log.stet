// Reads a CSV log with a line for each run, and finds the result that each belongs to.
import csv
import unicode
import ./agenda { Entry, entries }
import ./experiment { Label }
import ./figure { Figure }
import ./log_columns { headings_of, other_columns, reader_for }
import ./mistake { Mistake, not_csv }
import ./study { Study }
import ./wording { name_of }

// One result's runs in the log. `skipped` counts those that were left out as already entered, and
// `has_repeat` says whether any could be.
pub data Batch { key id: Int, name: Text, runs: List<Figure>, skipped: Int, has_repeat: Bool }

// Seeds aren't saved, so only she can tell an old run from a new one that scored the same.
pub type Extent = whole_log | only_new

// A log as it's pasted into its form, with what she has said about it. `agreed_headings` are
// all of those that it had when she agreed to ignore some.
pub data LogDraft { text: Text = "", extent: Extent? = none, agreed_headings: List<Text>? = none }

pub fn LogDraft.is_agreed(self) -> Bool {
  @agreed_headings == (headings_of(@text) catch _ { return false })
}

pub fn LogDraft.set_agreed(edit self, agrees: Bool) {
  @agreed_headings = none
  if agrees {
    @agreed_headings = headings_of(@text) catch _ { return }
  }
}

// What would be added as the form stands.
pub fn LogDraft.preview(self, study: Study) -> List<Batch> {
  read_log(@text, study, @extent == :whole_log)
}

pub fn LogDraft.batches(self, study: Study) -> List<Batch> {
  // No line is left out, unless she has said that this is the whole log so far.
  claim if succeeds and @extent != :whole_log {
    runs_by_id(@text, entries(study)) returns logged and has_every_line(result, logged, study)
  }

  // No column but seed is ignored, unless she has agreed to that with these very headings.
  claim if succeeds and headings_of(@text) returns headings {
    @agreed_headings == headings or every heading in headings {
      heading.lower_ascii() is "method" | "dataset" | "metric" | "seed" | "value"
    }
  }

  // No seeded line is added twice, whatever she has said.
  claim if succeeds { seeded_lines(@text) returns lines and are_different(lines) }

  // She's asked whenever the log has a value that its result already has, and at no other time.
  claim if @preview(study) returns found
      and other_columns(@text) returns ignored
      and seeded_lines(@text) returns lines {
    succeeds
      == (are_different(lines)
        and (ignored.is_empty() or @is_agreed())
        and (@extent is not none or not found.any(it => it.has_repeat)))
  }

  // No answer could mend this, so it comes before the questions.
  refuse_repeats(seeded_lines(@text) catch csv.ParseError(error) { fail not_csv(error) })

  // This comes next, since a wrong heading may be why a line fits several results.
  others = other_columns(@text) catch csv.ParseError(error) { fail not_csv(error) }
  if not others.is_empty() and not @is_agreed() {
    fail Mistake { message: "Rename the other columns, or agree to ignore them." }
  }

  batches = @preview(study)
  if @extent is none and batches.any(it => it.has_repeat) {
    fail Mistake { message: "Say whether this is the whole log so far, or only new runs." }
  }

  batches
}

spec fn has_every_line(batches: [Batch], logged: Map<Int, List<Figure>>, study: Study) -> Bool {
  every id, _ in study.experiments {
    if logged.get(id) is some(runs) {
      any batch in batches { batch.id == id and batch.runs == runs }
    }
  }
}

// A line whose seed isn't blank, with no spaces around its cells.
data SeededLine { number: Int, cells: List<Text> }

fn seeded_lines(text: Str) -> List<SeededLine> {
  var reader = reader_for(text)
  var lines = List<SeededLine>()
  while reader.next() {
    if unicode.trim(reader.get("seed") else "").is_empty() { continue }
    cells = reader.row.map(cell => Text(unicode.trim(cell)))
    lines.push(SeededLine { number: reader.line, cells })
  }

  lines
}

spec fn are_different(lines: [SeededLine]) -> Bool {
  every later in 0..lines.size {
    every earlier in 0..later { lines[earlier].cells != lines[later].cells }
  }
}

fn refuse_repeats(lines: [SeededLine]) {
  claim succeeds == are_different(lines)

  var numbers = Map<List<Text>, Int>()
  for at, line in lines {
    invariant every cells: List<Text> {
      numbers.has(cells) == any i in 0..at { lines[i].cells == cells }
    }

    invariant are_different(lines[..at])

    if numbers.get(line.cells) is some(earlier) {
      repeat = "Line {line.number} repeats line {earlier}, seed and all."
      fail Mistake { message: "{repeat} Take out the repeated lines." }
    }

    numbers[line.cells] = line.number
  }
}

fn read_log(text: Str, study: Study, skips_entered: Bool) -> List<Batch> {
  all = entries(study)
  logged = runs_by_id(text, all) catch csv.ParseError(error) { fail not_csv(error) }

  all.filter_map(entry => batch_for(entry, try logged.get(entry.id), skips_entered))
}

// Each run that's already entered cancels just one line, since two runs can give the same number.
fn batch_for(entry: Entry, logged: [Figure], skips_entered: Bool) -> Batch {
  claim result.id == entry.id and result.runs.size + result.skipped == logged.size
  claim if not skips_entered { result.runs == logged }
  claim every run in result.runs { logged.has(run) }
  claim result.has_repeat == any run in logged {
    any entered in entry.experiment.evidence.runs { entered.ticks == run.ticks }
  }

  // A value that she hasn't entered is never left out, so it always reopens the verdict.
  claim every run in logged {
    result.runs.has(run) or entry.experiment.evidence.runs.any(it => it.ticks == run.ticks)
  }

  var runs = List<Figure>()
  var unmatched = copy entry.experiment.evidence.runs
  for run in logged {
    invariant every each in unmatched { entry.experiment.evidence.runs.has(each) }

    if skips_entered and unmatched.find_where(it => it.ticks == run.ticks) is some(position) {
      _ = unmatched.remove(position)
    } else {
      runs.push(run)
    }
  }

  Batch {
    id: entry.id,
    name: name_of(entry.experiment.label),
    runs,
    skipped: logged.size - runs.size,
    has_repeat: logged.any(run => entry.experiment.evidence.runs.any(it => it.ticks == run.ticks)),
  }
}

fn runs_by_id(text: Str, all: [Entry]) -> Map<Int, List<Figure>> {
  var reader = reader_for(text)
  var runs = Map<Int, List<Figure>>()
  while reader.next() {
    written = unicode.trim(reader.get("value") else "")
    unreadable = Mistake { message: "“{written}”, on line {reader.line}, isn't a plain number." }
    if written.has(',') { fail unreadable }
    run = Figure.read(written) else fail unreadable
    runs.get_or_insert(id_on_line(reader, all), []).push(run)
  }

  runs
}

// Whether every column that the log has, of these three, agrees with the label on this line.
spec fn is_on_line(label: Label, reader: csv.Reader) -> Bool {
  agrees(reader.get("method"), label.method)
    and agrees(reader.get("dataset"), label.dataset)
    and agrees(reader.get("metric"), label.metric)
}

spec fn agrees(cell: Str?, name: Str) -> Bool {
  if cell is some(text) { unicode.trim(text).lower_ascii() == name.lower_ascii() }
}

fn id_on_line(reader: csv.Reader, all: [Entry]) -> Int {
  claim succeeds == (all.count(it => is_on_line(it.experiment.label, reader)) == 1)
  claim if succeeds {
    every entry in all {
      if is_on_line(entry.experiment.label, reader) { entry.id == result }
    }
  }

  var ids = List<Int>()
  for at, entry in all {
    invariant ids.size == all[..at].count(it => is_on_line(it.experiment.label, reader))
    invariant every each in all[..at] {
      if is_on_line(each.experiment.label, reader) { ids.has(each.id) }
    }

    label = entry.experiment.label
    if fits(reader.get("method"), label.method)
        and fits(reader.get("dataset"), label.dataset)
        and fits(reader.get("metric"), label.metric) {
      ids.push(entry.id)
    }
  }

  match ids {
    [id] => id
    [] => fail Mistake { message: "Line {reader.line} doesn't fit any of your results." }
    else => fail Mistake {
      message: "Line {reader.line} fits several results. Add a dataset or a metric column.",
    }
  }
}

// A column that the log doesn't have fits anything.
fn fits(cell: Str?, name: Str) -> Bool {
  claim result == agrees(cell, name)

  unicode.trim(cell else return true).equals_no_case_ascii(name)
}
