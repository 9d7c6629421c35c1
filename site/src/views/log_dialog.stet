// The form that takes many results' runs at once.
import ./form_dialog { FormDialog }
import ../notebook
import ../rules/change { NewRuns }
import ../rules/log_draft { Batch, Extent, LogDraft, batches_in }
import ../rules/pasted_log { Column, PastedLog, read_log }
import ../rules/typed_runs { write_runs }

const sample = "method,dataset,seed,value\nOurs,Reviews,1,91.32\nOurs,Reviews,2,91.55"

var is_open = false
var draft = LogDraft {}
var problem: Text? = none

pub fn open() { (@is_open, @draft, @problem) = (true, LogDraft {}, none) }

fn save() {
  batches = @draft.batches(notebook.current)
  done = "Added {batches.sum(it => it.runs.size).with_noun("run", "runs")}."
  added = batches.map(it => NewRuns { id: it.id, runs: it.runs })
  if notebook.change(done, :add_runs(added)) { @is_open = false }
}

pub view LogDialog() {
  if @is_open {
    <FormDialog
      title="Runs from your log"
      submit="Add these runs"
      problem={@problem}
      on.submit={save() catch mistake { @problem = mistake.message }}
      on.close={@is_open = false}
    >
      <p class="muted">
        "Paste CSV with a line for each run. It needs “method” and “value” columns, and “dataset” or "
        "“metric” where those tell your results apart. New runs reopen their results' verdicts."
      </p>
      <textarea
        class="pasted"
        aria-label="The log"
        placeholder={sample}
        value={edit @draft.text}
        on.input={
          // What she said of one log may not be true of the next.
          (@draft.extent, @problem) = (none, none)
        }
      ></textarea>
      <Findings/>
    </FormDialog>
  }
}

// A log that's half typed shows nothing here. Its mistake is shown when she tries to add it.
view Findings() {
  live log = read_log(@draft.text) catch _ { PastedLog {} }
  live others = @log.other_columns()
  live batches = batches_in(@log, notebook.current, @draft.extent) catch _ { [] }

  if not @others.is_empty() {
    <ColumnsQuestion
      others={@others}
      is_agreed={@draft.is_agreed(@log)}
      on.answer={
        @draft.set_agreed(@log, value)
        @problem = none
      }
    />
  }
  if @batches.any(it => it.has_repeat) { <ExtentQuestion/> }
  <Preview batches={@batches}/>
}

view ColumnsQuestion(others: [Column], is_agreed: Bool, on.answer: Bool) {
  <fieldset class="others">
    <legend>"This log has other columns"</legend>
    <ul>
      for column in others { <li>{column.description()}</li> }
    </ul>
    <p class="muted">"If one tells your results apart, head it “dataset” or “metric”."</p>
    <label>
      <input type="checkbox" checked={is_agreed} on.change={on.answer(checked)}/>
      "Ignore these columns"
    </label>
  </fieldset>
}

view ExtentQuestion() {
  <fieldset>
    <legend>"This log has values that are already entered. What does it hold?"</legend>
    <ExtentChoice extent={:whole_log}>
      "The whole log so far: skip the values that are already entered"
    </ExtentChoice>
    <ExtentChoice extent={:only_new}>"Only new runs: skip nothing"</ExtentChoice>
  </fieldset>
}

view ExtentChoice(extent: Extent, children: view()) {
  <label>
    <input
      type="radio"
      name="extent"
      checked={@draft.extent == extent}
      on.change={(@draft.extent, @problem) = (extent, none)}
    />
    children()
  </label>
}

view Preview(batches: [Batch]) {
  <ul class="preview">
    for batch in batches {
      <li>
        "{batch.name} "
        <span class="measured">{write_runs(batch.runs)}</span>
        if batch.skipped > 0 { <i>" skipping {batch.skipped} already entered"</i> }
      </li>
    }
  </ul>
}
