import ./helpers { Spelling, table_cells }

const tabbed = "\tNews\tLaw\r\nOurs\t91.40 ± 0.10\t80.0%\r\n\r\nBase\t.90\t\r\n"
const commas = "Method, News, Law\nOurs,91.40+-0.10,\"80.0%\"\nBase,.90,N/A"

const markdown =
  "| | News | Law |\n|---|:-:|--:|\n| Ours | **91.40 ± 0.10** | 80.0% |\n| Base | .90 | – |"

const tabular: List<Text> = [
  `\begin{tabular}{l|cc}`,
  `\toprule Method & News & Law \\ \midrule`,
  `% Old & 1 & 2 \\`,
  `\textbf{Ours} & $\mathbf{91.40}_{\pm 0.10}$ & 80.0\% \\`,
  `Base & .90 & -- \\ \bottomrule`,
  `\end{tabular}`,
]

test "a table is read from each format, with its digits" {
  text = each(Text(tabbed), Text(commas), Text(markdown), tabular.join("\n"))
  expect table_cells(text)
    == ["Ours on News: 91.40 ± 0.10", "Ours on Law: 80.0%", "Base on News: .90"]
}

test "a table that might be misread is refused" {
  expect table_cells(
    each("", "Ours 1 2\nBase 3 4", "M,A,B\nOurs,1", "M,A\nOurs,76,3")
  ) fails Mistake { .. }
  expect table_cells(each("M,A,a\nOurs,1,2", "M,A\n,1")) fails Mistake { .. }
  expect table_cells("M,A\nOurs,9†") fails Mistake {
    message: "“9†”, for Ours on A, isn't a number.",
  }
}

type Format = tabs | commas | markdown | latex

fn Format.line(self, cells: [Text]) -> Text {
  match self {
    :tabs => cells.join("\t")
    :commas => cells.join(",")
    :markdown => "| {cells.join(" | ")} |"
    :latex => cells.join(" & ").replace("%", `\%`) + ` \\`
  }
}

test "any table's numbers keep their digits, each under its own method and dataset" (
  format: Format,
  first: [Spelling?; 3],
  rest: List<[Spelling?; 3]>,
) {
  var lines: List<Text> = [format.line(["Method", "D0", "D1", "D2"])], expected = List<Text>()
  for i, row in [first] + rest {
    lines.push(format.line([Text("M{i}")] + row.map(cell => cell?.text() else "")))
    for j, cell in row {
      if cell is some(number) { expected.push("M{i} on D{j}: {number.text()}") }
    }
  }

  expect table_cells(lines.join("\n")) == expected
}

test "each cell has the table's metric and source" {
  expect read_table("M,Law\nOurs,1", "F1", "Table 2").map(cell => cell.label)
    == [Label { method: "Ours", dataset: "Law", metric: "F1", source: "Table 2" }]
}

test "a web page's spaces are no part of a name or a number" {
  space = each("\u{a0}", "\u{2009}", "\u{202f}")
  expect table_cells("M\t{space}News\tLaw\nOurs{space}\t76.3{space}±{space}0.2\t{space}")
    == ["Ours on News: 76.3 ± 0.2"]
}

expect table_cells("M,A\n[1pt] Ours~v2,1") == ["[1pt] Ours~v2 on A: 1"]
