// The columns of a CSV log of runs.
import csv
import unicode
import ./mistake { Mistake }

const max_samples = 3

// A column that the page has no use for, with its first few different values.
pub data Column { key position: Int, heading: Text, samples: List<Text> = [] }

// A reader whose columns are named in small letters.
pub fn reader_for(text: Str) -> csv.Reader {
  var reader = csv.named_reader(text, csv.guess_separator(text))
  reader.rename_columns(name => unicode.trim(name).lower_ascii())
  if not reader.names.has("method") or not reader.names.has("value") {
    fail Mistake { message: "The first line has to name a “method” column and a “value” column." }
  }

  reader
}

// The first line's headings, with her own capitals.
pub fn headings_of(text: Str) -> List<Text> {
  csv.named_reader(text, csv.guess_separator(text)).names.map(name => Text(unicode.trim(name)))
}

fn is_known(heading: Str) -> Bool {
  heading.lower_ascii() is "method" | "dataset" | "metric" | "seed" | "value"
}

pub fn other_columns(text: Str) -> List<Column> {
  claim if succeeds {
    headings_of(text) returns headings and result.is_empty() == headings.all(it => is_known(it))
  }

  var columns = List<Column>()
  for position, heading in headings_of(text) {
    if not is_known(heading) { columns.push(Column { position, heading }) }
  }

  // Several columns can have no heading, so they're found by position.
  var reader = reader_for(text)
  while reader.next() {
    for edit column in columns { column.note(unicode.trim(reader.row[column.position])) }
  }

  columns
}

fn Column.note(edit self, cell: Str) {
  if @samples.size < max_samples and not cell.is_empty() and not @samples.has(cell) {
    @samples.push(cell)
  }
}

// As in "“task”: RTE, SST-2".
pub fn Column.description(self) -> Text {
  name = if @heading.is_empty() {
    "Column {@position + 1}, with no heading"
  } else {
    "“{@heading}”"
  }

  if @samples.is_empty() { name } else { "{name}: {@samples.join(", ")}" }
}
