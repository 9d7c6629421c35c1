// The columns of a CSV log of runs.
import csv
import unicode
import ./typed_runs { Mistake }

// A reader whose columns are named in small letters.
pub fn reader_for(text: Str) -> csv.Reader {
  var reader = csv.named_reader(text, csv.guess_separator(text))
  reader.rename_columns(name => unicode.trim(name).lower_ascii())
  if not reader.names.has("method") or not reader.names.has("value") {
    fail Mistake { message: "The first line has to name a “method” column and a “value” column." }
  }

  reader
}

// The first line's headings, with her own capitals.
pub fn headings_of(text: Str) -> List<Text> {
  csv.named_reader(text, csv.guess_separator(text)).names.map(name => Text(unicode.trim(name)))
}
