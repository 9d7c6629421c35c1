// Reads a paper's table, with a method on each row and a dataset in each column. It may come from a
// spreadsheet, a web page, Markdown or the paper's LaTeX source.
import csv
import unicode
import ./experiment { Label }
import ./figure { Printed }
import ./latex
import ./mistake { Mistake, not_csv }
import ./wording { title_of }

pub data Cell { label: Label, printed: Printed }

pub fn read_table(text: Str, metric: Str, source: Str) -> List<Cell> {
  rows = split_rows(text)
  if rows.size < 2 or rows[0].size < 2 {
    fail Mistake { message: "Paste a row of headings, and then a row for each method." }
  }

  var cells = List<Cell>()
  for row in rows[1..] {
    for cell in read_row(row, rows[0], metric, source) {
      if cells.any(it => it.label.is_same_as(cell.label)) {
        fail Mistake { message: "{title_of(cell.label)} is in the table twice." }
      }

      cells.push(cell)
    }
  }

  cells
}

fn read_row(row: [Text], headings: [Text], metric: Str, source: Str) -> List<Cell> {
  method = row.first() else ""
  if method.is_empty() {
    fail Mistake { message: "Each row has to begin with its method." }
  }

  // With a cell missing, the rest would land under the wrong datasets.
  if row.size != headings.size {
    fail Mistake {
      message: "The row for {method} doesn't have {headings.size} cells, as the headings do.",
    }
  }

  var cells = List<Cell>()
  for column in 1..row.size {
    if row[column].lower_ascii() is "" | "-" | "--" | "---" | "–" | "—" | "n/a" { continue }
    label = Label { method, dataset: headings[column], metric, source }
    printed = Printed.read_pasted(row[column])
      else fail Mistake { message: "“{row[column]}”, for {title_of(label)}, isn't a number." }
    cells.push(Cell { label, printed })
  }

  cells
}

fn split_rows(text: Str) -> List<List<Text>> {
  rows = if text.contains(`\\`) {
    latex.rows(text).map(line => cells_of(line, '&'))
  } else if text.has('\t') {
    text.lines().map(line => cells_of(line, '\t'))
  } else if text.has('|') {
    text.replace("**", "")
      .lines()
      .map(line => cells_of(without_outer_bars(unicode.trim(line)), '|'))
  } else {
    csv.rows(text, ',') catch error { fail not_csv(error) }
  }

  rows.map(row => row.map(cell => Text(unicode.trim(cell)))).filter(row => not row.all(is_rule))
}

fn cells_of(line: Str, separator: u8) -> List<Text> {
  line.bytes.split(separator).list().map(cell => cell.utf8_lossy())
}

fn without_outer_bars(line: Str) -> Str {
  opened = line.strip_prefix("|") else line
  opened.strip_suffix("|") else opened
}

// A blank cell counts too, so that blank lines are dropped along with Markdown's rules.
fn is_rule(cell: Text) -> Bool { cell.bytes.all(byte => byte is '-' | ':') }
