// The form that takes many results' runs at once.
import ./form_dialog { FormDialog }
import ../notebook
import ../rules/change { NewRuns }
import ../rules/run_log { LogDraft }
import ../rules/typed_runs { Mistake, write_runs }

const sample = "method,dataset,seed,value\nOurs,Reviews,1,91.32\nOurs,Reviews,2,91.55"

var is_open = false
var draft = LogDraft {}
var problem: Text? = none

pub fn open() { (@is_open, @draft, @problem) = (true, LogDraft {}, none) }

fn save() {
  batches = @draft.batches(notebook.current)
  count = batches.sum(it => it.runs.size)
  if count == 0 {
    fail Mistake { message: "There are no new runs in that log." }
  }

  done = "Added {count.with_noun("run", "runs")}."
  added = batches.map(it => NewRuns { id: it.id, runs: it.runs })
  if notebook.change(done, :add_runs(added)) { @is_open = false }
}

pub view LogDialog() {
  if @is_open {
    <FormDialog
      title="Runs from your log"
      submit="Add these runs"
      problem={@problem}
      on.submit={save() catch mistake { @problem = mistake.message }}
      on.close={@is_open = false}
    >
      <p class="muted">
        "Paste CSV with a line for each run. It needs “method” and “value” columns, and “dataset” or "
        "“metric” where those tell your results apart. New runs reopen their results' verdicts."
      </p>
      <textarea
        class="pasted"
        aria-label="The log"
        placeholder={sample}
        value={edit @draft.text}
        on.input={@problem = none}
      ></textarea>
      <label>
        <input
          type="checkbox"
          checked={@draft.extent != :only_new}
          on.change={@draft.extent = if checked { :whole_log } else { :only_new }}
        />
        "Skip values that are already entered"
      </label>
      <Preview/>
    </FormDialog>
  }
}

view Preview() {
  live batches = @draft.preview(notebook.current) catch _ { [] }

  <ul class="preview">
    for batch in @batches {
      <li>
        "{batch.name} "
        <span class="measured">{write_runs(batch.runs)}</span>
        if batch.skipped > 0 { <i>" skipping {batch.skipped} already entered"</i> }
      </li>
    }
  </ul>
}
