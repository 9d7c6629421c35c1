// The report as a Markdown file.
import ./account { Account, accounts_of }
import ./agenda { Standing, entries, standings }
import ./reasons { reason_for }
import ./report { Remark, about_suggestions, how_it_was_decided, report_of }
import ./result_rows { row_for }
import ./study { Study }

pub fn markdown_of(study: Study) -> Text {
  told = report_of(study)
  var blocks: List<Text> = [
    "# Did it reproduce? {plain(told.title)}",
    plain(told.byline),
    told.summary,
  ]
  for standing in standings(study) { blocks.append(claim_blocks(standing, study)) }

  blocks.push("## Reruns still needed")
  blocks.push(if told.has_reruns() { list(told.reruns) } else { "None." })
  if not told.suggested.is_empty() { blocks.extend([about_suggestions, list(told.suggested)]) }
  blocks.push(section("Verdicts still needed", list(told.unjudged)))
  blocks.push(section("Couldn't be run", list(told.unrunnable)))
  blocks.push(section("Every result", results_table(study)))
  blocks.push(section("Notes", list(told.notes)))
  blocks.append(how_it_was_decided)
  blocks.filter(block => not block.is_empty()).join("\n\n") + "\n"
}

fn claim_blocks(standing: Standing, study: Study) -> List<Text> {
  conclusion = standing.conclusion
  [
    "## Claim {standing.number}: {plain(conclusion.statement)}",
    "**{standing.status.title}.** {reason_for(standing, study.experiments)}",
    "How it's decided: {conclusion.basis.title}.",
    accounts_of(conclusion, study.experiments).map(comparison_item).join("\n"),
  ]
}

fn comparison_item(told: Account) -> Text {
  var lines: List<Text> = [
    "- **{told.outcome.title}:** {plain(told.left)} {told.verb} {plain(told.right)}.",
    "Printed {told.printed}. Measured {told.measured}.",
  ]
  if told.interval is some(ends) { lines.push("95% interval {ends}.") }
  (lines + told.cautions).join("\n  ")
}

fn section(heading: Str, body: Str) -> Text {
  if body.is_empty() { "" } else { "## {heading}\n\n{body}" }
}

fn list(remarks: [Remark]) -> Text {
  remarks.map(it => "- **{plain(it.name)}:** {plain(it.text)}").join("\n")
}

fn results_table(study: Study) -> Text {
  var table =
    "| Method | Dataset | Metric | Printed | Mean | SD | Runs | Verdict |\n|-|-|-|-:|-:|-:|-:|-|"
  for row in entries(study).map(row_for) {
    table += "\n| {plain(row.method)} | {plain(row.dataset)} | {plain(row.metric)} "
    table += "| {row.printed} | {row.mean} | {row.deviation} | {row.runs} | {row.stage.title} |"
  }

  table
}

// Puts her own words on one line, and keeps a name such as "A*" from being read as Markdown.
fn plain(text: Str) -> Text {
  var escaped = text.lines().join(" ")
  for mark in ["\\", "*", "_", "`", "|", "[", "<", "$", "~"] {
    escaped = escaped.replace(mark, "\\{mark}")
  }

  escaped
}
