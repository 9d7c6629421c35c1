import icons { Icon }
import extra/data_table { DataTable, FilterOption, column }
import ./badges { StageBadge }
import ./log_dialog
import ./result_dialog
import ./table_dialog
import ../notebook
import ../rules/experiment { Label, Stage }
import ../rules/result_rows { ResultRow, row_for }
import ../rules/wording { name_of }

pub view ResultsScreen() {
  live rows = notebook.entries.map(row_for)
  live columns = result_columns() + [data_table.actions_column("Edit")]
  live table = data_table.table(@rows, row => "{row.id}", @columns)

  <main class="flow">
    <header>
      <hgroup>
        <h1>"Results"</h1>
        <p>"Each number as the paper prints it, beside what you measured."</p>
      </hgroup>
      <div class="row">
        <button on.click={table_dialog.open()}>
          <Icon name={icons.clipboard_paste}/>"Paste a table"
        </button>
        <button disabled={@rows.is_empty()} on.click={log_dialog.open()}>
          <Icon name={icons.list_plus}/>"Paste runs"
        </button>
        <button class="primary" on.click={result_dialog.open_new()}>
          <Icon name={icons.plus}/>"Add a result"
        </button>
      </div>
    </header>
    <div class="card">
      <DataTable
        table={@table}
        label="Results"
        empty="No results yet. Add the numbers that the paper's claims rest on."
      >
        view cell(row, field) {
          <ResultCell row={row} field={field} text={@table.cell_text(row, field)}/>
        }
      </DataTable>
    </div>
  </main>
}

// The numbers are text, so that they keep their digits, and text would sort 10 before 9.
pub fn result_columns() -> List<data_table.Column> {
  stages = Stage.all.map(stage => FilterOption { value: stage.name, label: stage.title })
  [
    column("method", "Method"),
    column("dataset", "Dataset", filter: true),
    column("metric", "Metric"),
    column("printed", "Printed", sortable: false, numeric: true),
    column("mean", "Mean", sortable: false, numeric: true),
    column("deviation", "SD", sortable: false, numeric: true),
    column("runs", "Runs"),
    column("stage", "Verdict", options: stages),
  ]
}

pub view ResultCell(row: ResultRow, field: Str, text: Str) {
  live name = name_of(Label { method: row.method, dataset: row.dataset, metric: row.metric })

  match field {
    "method" => <a href="?result={row.id}" aria-label={@name}>{text}</a>
    "printed" => <mark>{text}</mark>
    "mean" => <span class="measured">{text}</span>
    "stage" => <StageBadge stage={row.stage}/>
    "actions" => {
      <button
        class="ghost icon small"
        aria-label="Edit {@name}"
        on.click={result_dialog.open(row.id)}
      >
        <Icon name={icons.pencil}/>
      </button>
    }
    else => "{text}"
  }
}
