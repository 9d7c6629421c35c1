import browser
import icons { Icon }
import extra/data_table
import widgets/toasts
import ./claim_section { ClaimSection }
import ./results_screen { ResultCell, result_columns }
import ../notebook
import ../rules/markdown { markdown_of }
import ../rules/report { Remark, Report, about_suggestions, how_it_was_decided, report_of }
import ../rules/result_rows { row_for }

pub view ReportScreen() {
  live told = report_of(notebook.current)

  <main>
    <ExportButtons/>
    <div class="card paper">
      <header>
        <p class="eyebrow">"Did it reproduce?"</p>
        <h1>{@told.title}</h1>
        <p class="muted">{@told.byline}</p>
        <Scoreboard summary={@told.summary}/>
      </header>
      if not notebook.standings.is_empty() { <h2>"Claim by claim"</h2> }
      for standing in notebook.standings { <ClaimSection class="claim" standing={standing}/> }
      <h2>"Reruns still needed"</h2>
      if @told.has_reruns() { <Reruns told={@told}/> } else { <p>"None."</p> }
      if not @told.unjudged.is_empty() {
        <h2>"Verdicts still needed"</h2>
        <Remarks class="unjudged" remarks={@told.unjudged}/>
      }
      if not @told.unrunnable.is_empty() {
        <h2>"Couldn't be run"</h2>
        <Remarks class="unrunnable" remarks={@told.unrunnable}/>
      }
      if not notebook.entries.is_empty() {
        <h2>"Every result"</h2>
        <EveryResult/>
      }
      if not @told.notes.is_empty() {
        <h2>"Notes"</h2>
        <Remarks class="notes" remarks={@told.notes}/>
      }
      <footer>
        for paragraph in how_it_was_decided { <p><small class="muted">{paragraph}</small></p> }
      </footer>
    </div>
  </main>
}

view ExportButtons() {
  <div class="row exports">
    <button class="ghost" on.click={Window.print()}><Icon name={icons.printer}/>"Print"</button>
    <button class="ghost" on.click={copy_report()}><Icon name={icons.clipboard}/>"Copy"</button>
    <button
      class="primary"
      on.click={Files.download(File([markdown_of(notebook.current)], "report.md"))}
    >
      <Icon name={icons.download}/>"Download Markdown"
    </button>
  </div>
}

action copy_report() {
  skip if running

  if await Clipboard.write(markdown_of(notebook.current)) {
    toasts.show("Copied the report as Markdown.")
  } else {
    toasts.show("This browser wouldn't copy it. Download it instead.", kind: :warning)
  }
}

// A block for each claim, in the color of its status. The summary says the same in words.
pub view Scoreboard(summary: Str) {
  <div class="scoreboard" aria-hidden="true">
    for standing in notebook.standings {
      <span data-state={standing.status}>"{standing.number}"</span>
    }
  </div>
  <p class="summary">{summary}</p>
}

// Those that she asked for, and then those that are suggested.
pub view Reruns(told: Report) {
  if not told.reruns.is_empty() { <Remarks class="reruns" remarks={told.reruns}/> }
  if not told.suggested.is_empty() {
    <p class="muted estimates">{about_suggestions}</p>
    <Remarks class="suggested" remarks={told.suggested}/>
  }
}

view Remarks(remarks: [Remark], ...ul) {
  <ul ...>
    for remark in remarks {
      <li><a href="?result={remark.id}">{remark.name}</a>": {remark.text}"</li>
    }
  </ul>
}

view EveryResult() {
  live rows = notebook.entries.map(row_for)
  live columns = result_columns().map(it => data_table.Column { ..it, sortable: false })

  // A report is read and printed whole, so its table has one page with every row on it.
  live one_page = data_table.Query { page_size: max(1, @rows.size) }
  live table = data_table.table(@rows, row => "{row.id}", @columns, @one_page)

  <data_table.Table table={@table} label="Every result">
    view cell(row, field) {
      <ResultCell row={row} field={field} text={@table.cell_text(row, field)}/>
    }
  </data_table.Table>
}
