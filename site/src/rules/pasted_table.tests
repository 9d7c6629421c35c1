import ./helpers { Spelling }

fn read_back(text: Str) -> List<Text> {
  read_table(text, "F1", "").map(cell => "{title_of(cell.label)}: {cell.printed}")
}

const tabbed = "\tNews\tLaw\r\nOurs\t91.40 ± 0.10\t80.0%\r\n\r\nBase\t.90\t\r\n"
const commas = "Method, News, Law\nOurs,91.40+-0.10,\"80.0%\"\nBase,.90,N/A"

const markdown =
  "| | News | Law |\n|---|:-:|--:|\n| Ours | **91.40 ± 0.10** | 80.0% |\n| Base | .90 | – |"

const tabular: List<Text> = [
  `\begin{tabular}{l|cc}`,
  `\toprule Method & News & Law \\ \midrule`,
  `% Old & 1 & 2 \\`,
  `\textbf{Ours} & $\mathbf{91.40}_{\pm 0.10}$ & 80.0\% \\`,
  `Base & .90 & -- \\ \bottomrule`,
  `\end{tabular}`,
]

test "a table is read from each format, with its digits" {
  text = each(Text(tabbed), Text(commas), Text(markdown), tabular.join("\n"))
  expect read_back(text)
    == ["Ours on News: 91.40 ± 0.10", "Ours on Law: 80.0%", "Base on News: .90"]
}

test "a table that might be misread is refused" {
  expect read_back(
    each("", "Ours 1 2\nBase 3 4", "M,A,B\nOurs,1", "M,A\nOurs,76,3")
  ) fails Mistake { .. }
  expect read_back(each("M,A,a\nOurs,1,2", "M,A\n,1")) fails Mistake { .. }
  expect read_back("M,A\nOurs,9†") fails Mistake { message: "“9†”, for Ours on A, isn't a number." }
}

type Format = tabs | commas | markdown | latex

fn Format.line(self, cells: [Text]) -> Text {
  match self {
    :tabs => cells.join("\t")
    :commas => cells.join(",")
    :markdown => "| {cells.join(" | ")} |"
    :latex => cells.join(" & ").replace("%", `\%`) + ` \\`
  }
}

test "any table's numbers keep their digits, each under its own method and dataset" (
  format: Format,
  first: [Spelling?; 3],
  rest: List<[Spelling?; 3]>,
) {
  var lines: List<Text> = [format.line(["Method", "D0", "D1", "D2"])], expected = List<Text>()
  for i, row in [first] + rest {
    lines.push(format.line([Text("M{i}")] + row.map(cell => cell?.text() else "")))
    for j, cell in row {
      if cell is some(number) { expected.push("M{i} on D{j}: {number.text()}") }
    }
  }

  expect read_back(lines.join("\n")) == expected
}

test "each cell has the table's metric and source" {
  expect read_table("M,Law\nOurs,1", "F1", "Table 2").map(cell => cell.label)
    == [Label { method: "Ours", dataset: "Law", metric: "F1", source: "Table 2" }]
}

test "a LaTeX row is read though a layout command begins its line" {
  lines: List<Text> = [
    `\begin{tabular}{lc} Method & News \\`,
    `Ours & 91.4 \\`,
    `\cmidrule(lr){1-2} Strong & 95.0 \\`,
    `Weak & 80.1 \end{tabular}`,
  ]
  expect read_back(lines.join("\n"))
    == ["Ours on News: 91.4", "Strong on News: 95.0", "Weak on News: 80.1"]
}

test "a LaTeX comment at the end of a line isn't read" {
  lines: List<Text> = [`M & News \\ % best first`, `Ours & 91.4 \\% Old & 99.9 \\`, `Base & 80% \\`]
  expect read_back(lines.join("\n")) == ["Ours on News: 91.4", "Base on News: 80%"]
}

// What may come between two rows, and has nothing to do with the numbers.
table Filler | source: Str {
  space      | " "
  new_line   | "\n"
  comment    | "% Old & 9.9 \\\\ \{\n"
  opening    | `\begin{table}[t]\centering \begin{tabular}{@{}l|c@{}}`
  closing    | `\end{tabular}\end{table}`
  caption    | "\\caption[Short]\{Q \\& A, \\textbf\{best\} of\n 5\\% \\\\ seeds\}"
  label      | `\label{tab:main}`
  full_rule  | `\midrule `
  part_rule  | `\cmidrule(lr){1-2}`
  part_line  | `\cline{1-2}`
  gap        | `\addlinespace[2pt]`
}

data LatexRow { before: List<Filler>, number: Spelling, has_gap: Bool }

test "a LaTeX table's rows are the same however it's laid out" (
  start: List<Filler>,
  first: LatexRow,
  rest: List<LatexRow>,
  end: List<Filler>,
) {
  var text = start.map(it => it.source).join("") + ` Method & News \\`, expected = List<Text>()
  for i, row in [first] + rest {
    text += row.before.map(it => it.source).join("")
    text += Format.latex.line(["M{i}", row.number.text()]) + if row.has_gap { "[2pt]" } else { "" }
    expected.push("M{i} on News: {row.number.text()}")
  }

  expect read_back(text + end.map(it => it.source).join("")) == expected
}

expect read_back(`M & A \\{[CLS]} token & 1`) == ["[CLS] token on A: 1"]

test "a web page's spaces are no part of a name or a number" {
  space = each("\u{a0}", "\u{2009}", "\u{202f}")
  expect read_back("M\t{space}News\tLaw\nOurs{space}\t76.3{space}±{space}0.2\t{space}")
    == ["Ours on News: 76.3 ± 0.2"]
}

test "LaTeX that prints nothing is no part of a name" {
  lines: List<Text> = [
    `Method & RTE \\ [0.5ex]`,
    `\midrule[0.5pt]`,
    `Ours & 71.20 \\`,
    `BERT~\cite{devlin} & 70.1 \\`,
    `T5~large \citep[p.~3]{raffel} & 69.5 \\`,
    `[CLS] pooling & 69.0 \\ [1ex]`,
    `\bottomrule[1pt]`,
  ]
  expect read_back(lines.join("\n")) == [
    "Ours on RTE: 71.20",
    "BERT on RTE: 70.1",
    "T5 large on RTE: 69.5",
    "[CLS] pooling on RTE: 69.0",
  ]
}

// Each of these can be followed by a length.
table Break | source: Str {
  row_end   | ""
  top       | `\toprule`
  middle    | `\midrule`
  bottom    | `\bottomrule`
  line      | `\hline`
  part_rule | `\cmidrule[0.5pt](lr){1-2}`
  part_line | `\cline{1-2}`
  gap       | `\addlinespace`
}

table Length | source: Str {
  absent     | ""
  plain      | "[2pt]"
  fraction   | "[.5ex]"
  negative   | "[ -1.5 mm ]"
  stretchy   | "[1em plus 2pt]"
  named      | `[\smallskipamount]`
  reduced    | `[\jot-1pt]`
  worked_out | `[\dimexpr 1ex*2\relax]`
  scaled     | `[0.5\baselineskip]`
}

table Space | source: Str {
  absent    | ""
  one       | " "
  new_line  | "\n  "
}

table Word | source: Str     | printed: Str {
  plain    | "BERT"          | "BERT"
  bold     | `\textbf{Ours}` | "Ours"
  token    | "[CLS]"         | "[CLS]"
  numbered | "[12]"          | "[12]"
  counted  | "[8 in 1]"      | "[8 in 1]"
  bracket  | "(large)"       | "(large)"
  accented | `Pe\~na`        | `Pe\~na`
  command  | `\citeauthor`   | `\citeauthor`
}

table Citation | source: Str {
  absent       | ""
  plain        | `\cite{a}`
  tied         | `~\citet{a,b}`
  noted        | ` \citep[p.~3]{a}`
  twice_noted  | `~\citep*[see][Q \& A] {a}`
}

data NamePart { word: Word, citation: Citation, is_tied: Bool }
data Spacing { kind: Break, before_length: Space, length: Length, after: Space }
data NamedRow { name: [NamePart; 2], end: Spacing }

fn Spacing.source(self) -> Text {
  `\\` + @kind.source + @before_length.source + @length.source + @after.source
}

test "a LaTeX table's names are just what it prints" (
  start: Spacing,
  first: NamedRow,
  rest: List<NamedRow>,
) {
  var text = "Method & RTE {start.source()}", expected = List<Text>()
  for i, row in [first] + rest {
    // A letter just after a command would be part of its name.
    if row.name[0].word.source[0] is 'A'..='Z' { text += " " }
    for part in row.name {
      text += part.word.source + part.citation.source + if part.is_tied { "~" } else { " " }
    }

    text += "M{i} & 7{i} {row.end.source()}"
    expected.push("{row.name.map(it => it.word.printed).join(" ")} M{i} on RTE: 7{i}")
  }

  expect read_back(text) == expected
}

expect read_back(`M & A \\*[2pt] Ours & $71.2$~$\pm$~0.3 \\`) == ["Ours on A: 71.2 ± 0.3"]
expect read_back("M,A\n[1pt] Ours~v2,1") == ["[1pt] Ours~v2 on A: 1"]

test "a LaTeX command that isn't understood stays in the name, without its braces" {
  lines: List<Text> = [
    `Method & \multicolumn{1}{c}{RTE} & SST\_2 \\ \endhead`,
    `\textit{Ours}\vspace*{2pt} & \underline{71.2} & \emph{90.0} \\`,
  ]
  expect read_back(lines.join("\n")) == [`Ours on \multicolumn1cRTE: 71.2`, `Ours on SST\_2: 90.0`]
}

expect read_back(`Method & Q\&A \\ Ours & 70.1 \\`) fails Mistake {
  message: "The row for Ours doesn't have 3 cells, as the headings do.",
}
