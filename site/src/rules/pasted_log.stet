// Splits a CSV log of runs into its headings and its lines. log_draft.stet decides what they add.
import csv
import unicode
import ./mistake { Mistake, not_csv }

// The headings have her own capitals. No heading or cell has spaces around it.
pub data PastedLog { headings: List<Text> = [], lines: List<LogLine> = [] }

// A name is none if the log has no column for it.
pub data LogLine {
  number: Int,
  cells: List<Text>,
  method: Text?,
  dataset: Text?,
  metric: Text?,
  value: Text,
  is_seeded: Bool,
}

pub fn read_log(text: Str) -> PastedLog {
  split_log(text) catch csv.ParseError(error) { fail not_csv(error) }
}

fn split_log(text: Str) -> PastedLog {
  var reader = csv.named_reader(text, csv.guess_separator(text))
  headings = reader.names.map(trimmed)
  reader.rename_columns(name => unicode.trim(name).lower_ascii())
  if not reader.names.has("method") or not reader.names.has("value") {
    fail Mistake { message: "The first line has to name a “method” column and a “value” column." }
  }

  var lines = List<LogLine>()
  while reader.next() { lines.push(line_at(reader)) }
  PastedLog { headings, lines }
}

fn line_at(reader: csv.Reader) -> LogLine {
  claim is_from_column(result.method, "method", reader)
  claim is_from_column(result.dataset, "dataset", reader)
  claim is_from_column(result.metric, "metric", reader)

  LogLine {
    number: reader.line,
    cells: reader.row.map(trimmed),
    method: reader.get("method").map(trimmed),
    dataset: reader.get("dataset").map(trimmed),
    metric: reader.get("metric").map(trimmed),
    value: trimmed(reader.get("value") else ""),
    is_seeded: not unicode.trim(reader.get("seed") else "").is_empty(),
  }
}

spec fn is_from_column(name: Text?, column: Str, reader: csv.Reader) -> Bool {
  if reader.get(column) is some(cell) { name == unicode.trim(cell) } else { name is none }
}

fn trimmed(cell: Str) -> Text { unicode.trim(cell) }

const max_samples = 3

// A column that the page has no use for, with its first few different values. Several can have no
// heading, so it goes by its position.
pub data Column { key position: Int, heading: Text, samples: List<Text> = [] }

pub fn PastedLog.other_columns(self) -> List<Column> {
  claim result.is_empty() == @headings.all(it => is_known(it))

  var columns = List<Column>()
  for position, heading in @headings {
    if not is_known(heading) { columns.push(Column { position, heading }) }
  }

  for line in @lines {
    for edit column in columns { column.note(line.cells[column.position]) }
  }

  columns
}

fn is_known(heading: Str) -> Bool {
  heading.lower_ascii() is "method" | "dataset" | "metric" | "seed" | "value"
}

fn Column.note(edit self, cell: Str) {
  if @samples.size < max_samples and not cell.is_empty() and not @samples.has(cell) {
    @samples.push(cell)
  }
}

// As in "“task”: RTE, SST-2".
pub fn Column.description(self) -> Text {
  name = if @heading.is_empty() {
    "Column {@position + 1}, with no heading"
  } else {
    "“{@heading}”"
  }

  if @samples.is_empty() { name } else { "{name}: {@samples.join(", ")}" }
}
