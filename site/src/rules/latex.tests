import ./helpers { Spelling, table_cells }
import ./mistake { Mistake }

test "a LaTeX row is read though a layout command begins its line" {
  lines: List<Text> = [
    `\begin{tabular}{lc} Method & News \\`,
    `Ours & 91.4 \\`,
    `\cmidrule(lr){1-2} Strong & 95.0 \\`,
    `Weak & 80.1 \end{tabular}`,
  ]
  expect table_cells(lines.join("\n"))
    == ["Ours on News: 91.4", "Strong on News: 95.0", "Weak on News: 80.1"]
}

test "a LaTeX comment at the end of a line isn't read" {
  lines: List<Text> = [`M & News \\ % best first`, `Ours & 91.4 \\% Old & 99.9 \\`, `Base & 80% \\`]
  expect table_cells(lines.join("\n")) == ["Ours on News: 91.4", "Base on News: 80%"]
}

// The rules that can come between rows. Each can be followed by a length.
table Rule       | source: Str {
  top            | `\toprule`
  middle         | `\midrule`
  bottom         | `\bottomrule`
  line           | `\hline`
  part_rule      | `\cmidrule(lr){1-2}`
  thin_part_rule | `\cmidrule[0.5pt](lr){1-2}`
  part_line      | `\cline{1-2}`
  gap            | `\addlinespace`
}

table Length | source: Str {
  absent     | ""
  plain      | "[2pt]"
  fraction   | "[.5ex]"
  negative   | "[ -1.5 mm ]"
  stretchy   | "[1em plus 2pt]"
  named      | `[\smallskipamount]`
  reduced    | `[\jot-1pt]`
  worked_out | `[\dimexpr 1ex*2\relax]`
  scaled     | `[0.5\baselineskip]`
}

// What else can come between rows, and has nothing to do with the numbers.
table Layout | source: Str {
  space      | " "
  new_line   | "\n"
  comment    | "% Old & 9.9 \\\\ \{\n"
  opening    | `\begin{table}[t]\centering \begin{tabular}{@{}l|c@{}}`
  closing    | `\end{tabular}\end{table}`
  caption    | "\\caption[Short]\{Q \\& A, \\textbf\{best\} of\n 5\\% \\\\ seeds\}"
  label      | `\label{tab:main}`
}

type Filler = layout(Layout) | rule(Rule, Length)

fn Filler.source(self) -> Text {
  match self {
    :layout(layout) => layout.source
    :rule(rule, length) => {
      // A letter just after a command would be part of its name.
      source = rule.source + length.source
      if source.bytes.last() is some('a'..='z') { source + " " } else { source }
    }
  }
}

data LatexRow { before: List<Filler>, number: Spelling, has_gap: Bool }

test "a LaTeX table's rows are the same however it's laid out" (
  start: List<Filler>,
  first: LatexRow,
  rest: List<LatexRow>,
  end: List<Filler>,
) {
  var text = start.map(it => it.source()).join("") + ` Method & News \\`, expected = List<Text>()
  for i, row in [first] + rest {
    text += row.before.map(it => it.source()).join("")
    text += "M{i} & "
      + row.number.text().replace("%", `\%`)
      + ` \\`
      + if row.has_gap { "[2pt]" } else { "" }
    expected.push("M{i} on News: {row.number.text()}")
  }

  expect table_cells(text + end.map(it => it.source()).join("")) == expected
}

expect table_cells(`M & A \\{[CLS]} token & 1`) == ["[CLS] token on A: 1"]

test "LaTeX that prints nothing is no part of a name" {
  lines: List<Text> = [
    `Method & RTE \\ [0.5ex]`,
    `\midrule[0.5pt]`,
    `Ours & 71.20 \\`,
    `BERT~\cite{devlin} & 70.1 \\`,
    `T5~large \citep[p.~3]{raffel} & 69.5 \\`,
    `[CLS] pooling & 69.0 \\ [1ex]`,
    `\bottomrule[1pt]`,
  ]
  expect table_cells(lines.join("\n")) == [
    "Ours on RTE: 71.20",
    "BERT on RTE: 70.1",
    "T5 large on RTE: 69.5",
    "[CLS] pooling on RTE: 69.0",
  ]
}

table Space | source: Str {
  absent    | ""
  one       | " "
  new_line  | "\n  "
}

table Word | source: Str     | printed: Str {
  plain    | "BERT"          | "BERT"
  bold     | `\textbf{Ours}` | "Ours"
  token    | "[CLS]"         | "[CLS]"
  numbered | "[12]"          | "[12]"
  counted  | "[8 in 1]"      | "[8 in 1]"
  bracket  | "(large)"       | "(large)"
  accented | `Pe\~na`        | `Pe\~na`
  command  | `\citeauthor`   | `\citeauthor`
}

table Citation | source: Str {
  absent       | ""
  plain        | `\cite{a}`
  tied         | `~\citet{a,b}`
  noted        | ` \citep[p.~3]{a}`
  twice_noted  | `~\citep*[see][Q \& A] {a}`
}

data NamePart { word: Word, citation: Citation, is_tied: Bool }
data Spacing { rule: Rule?, before_length: Space, length: Length, after: Space }
data NamedRow { name: [NamePart; 2], end: Spacing }

fn Spacing.source(self) -> Text {
  `\\` + (@rule?.source else "") + @before_length.source + @length.source + @after.source
}

test "a LaTeX table's names are just what it prints" (
  start: Spacing,
  first: NamedRow,
  rest: List<NamedRow>,
) {
  var text = "Method & RTE {start.source()}", expected = List<Text>()
  for i, row in [first] + rest {
    // A letter just after a command would be part of its name.
    if row.name[0].word.source[0] is 'A'..='Z' { text += " " }
    for part in row.name {
      text += part.word.source + part.citation.source + if part.is_tied { "~" } else { " " }
    }

    text += "M{i} & 7{i} {row.end.source()}"
    expected.push("{row.name.map(it => it.word.printed).join(" ")} M{i} on RTE: 7{i}")
  }

  expect table_cells(text) == expected
}

expect table_cells(`M & A \\*[2pt] Ours & $71.2$~$\pm$~0.3 \\`) == ["Ours on A: 71.2 ± 0.3"]

test "a LaTeX command that isn't understood stays in the name, without its braces" {
  lines: List<Text> = [
    `Method & \multicolumn{1}{c}{RTE} & SST\_2 \\ \endhead`,
    `\textit{Ours}\vspace*{2pt} & \underline{71.2} & \emph{90.0} \\`,
  ]
  expect table_cells(lines.join("\n"))
    == [`Ours on \multicolumn1cRTE: 71.2`, `Ours on SST\_2: 90.0`]
}

expect table_cells(`Method & Q\&A \\ Ours & 70.1 \\`) fails Mistake {
  message: "The row for Ours doesn't have 3 cells, as the headings do.",
}
