// The form that takes a whole table of printed results.
import ./form_dialog { FormDialog }
import ../notebook
import ../rules/table_draft { TableDraft, is_new }
import ../rules/wording { title_of }

const sample = "Method, Reviews, Tickets\nOurs, 91.40, 84.7 ± 0.3\nBaseline, 90.10, 83.2 ± 0.4"

var is_open = false

pub fn open() { @is_open = true }

fn close() { @is_open = false }

fn save(draft: TableDraft) {
  added = draft.new_experiments(notebook.current)
  done = "Added {added.size.with_noun("result", "results")}."
  if notebook.change(done, :add_experiments(added)) { close() }
}

pub view TableDialog() {
  if @is_open { <TableForm/> }
}

view TableForm() {
  var draft = TableDraft {}
  var problem: Text? = none

  <FormDialog
    title="A table from the paper"
    submit="Add these results"
    problem={@problem}
    on.submit={save(@draft) catch mistake { @problem = mistake.message }}
    on.close={close()}
  >
    <p class="muted">
      "Put a method on each row and a dataset in each column. "
      "Paste it from a spreadsheet, a web page, CSV, Markdown or plain LaTeX."
    </p>
    <textarea
      class="pasted"
      aria-label="The table"
      placeholder={sample}
      value={edit @draft.text}
      on.input={@problem = none}
    ></textarea>
    <div class="fields">
      <label>"What it measures" <input placeholder="accuracy" value={edit @draft.metric}/></label>
      <label>"Where it's printed" <input placeholder="Table 2" value={edit @draft.source}/></label>
    </div>
    <Preview draft={@draft}/>
  </FormDialog>
}

// A table that's half typed has no preview. Its mistake is shown when she tries to add it.
view Preview(draft: TableDraft) {
  live cells = draft.cells() catch _ { [] }

  <ul class="preview">
    for i, cell in @cells key i {
      <li>
        "{title_of(cell.label)} "
        if is_new(cell, notebook.current) {
          <mark>"{cell.printed}"</mark>
        } else {
          <i>"is already entered, and is left alone"</i>
        }
      </li>
    }
  </ul>
}
