// The form that takes many results' runs at once.
import ./form_dialog { FormDialog }
import ../notebook
import ../rules/change { NewRuns }
import ../rules/log_draft { Batch, Extent, LogDraft, batches_in }
import ../rules/pasted_log { Column, PastedLog, read_log }
import ../rules/typed_runs { write_runs }

const sample = "method,dataset,seed,value\nOurs,Reviews,1,91.32\nOurs,Reviews,2,91.55"

var is_open = false

pub fn open() { @is_open = true }

fn close() { @is_open = false }

fn save(draft: LogDraft) {
  batches = draft.batches(notebook.current)
  done = "Added {batches.sum(it => it.runs.size).with_noun("run", "runs")}."
  added = batches.map(it => NewRuns { id: it.id, runs: it.runs })
  if notebook.change(done, :add_runs(added)) { close() }
}

pub view LogDialog() {
  if @is_open { <LogForm/> }
}

view LogForm() {
  var draft = LogDraft {}
  var problem: Text? = none

  // A log that's half typed shows nothing. Its mistake is shown when she tries to add it.
  live log = read_log(@draft.text) catch _ { PastedLog {} }
  live others = @log.other_columns()
  live batches = batches_in(@log, notebook.current, @draft.extent) catch _ { [] }

  <FormDialog
    title="Runs from your log"
    submit="Add these runs"
    problem={@problem}
    on.submit={save(@draft) catch mistake { @problem = mistake.message }}
    on.close={close()}
  >
    <p class="muted">
      "Paste CSV with a line for each run. It needs “method” and “value” columns, and “dataset” or "
      "“metric” where those tell your results apart. New runs reopen their results' verdicts."
    </p>
    <textarea
      class="pasted"
      aria-label="The log"
      placeholder={sample}
      value={edit @draft.text}
      on.input={
        // What she said of one log may not be true of the next.
        @draft.extent = none
        @problem = none
      }
    ></textarea>
    if not @others.is_empty() {
      <ColumnsQuestion
        others={@others}
        is_agreed={@draft.is_agreed(@log)}
        on.answer={
          @draft.set_agreed(@log, value)
          @problem = none
        }
      />
    }
    if @batches.any(it => it.has_repeat) {
      <ExtentQuestion
        chosen={@draft.extent}
        on.answer={
          @draft.extent = value
          @problem = none
        }
      />
    }
    <Preview batches={@batches}/>
  </FormDialog>
}

view ColumnsQuestion(others: [Column], is_agreed: Bool, on.answer: Bool) {
  <fieldset class="others">
    <legend>"This log has other columns"</legend>
    <ul>
      for column in others { <li>{column.description()}</li> }
    </ul>
    <p class="muted">"If one tells your results apart, head it “dataset” or “metric”."</p>
    <label>
      <input type="checkbox" checked={is_agreed} on.change={on.answer(checked)}/>
      "Ignore these columns"
    </label>
  </fieldset>
}

view ExtentQuestion(chosen: Extent?, on.answer: Extent) {
  <fieldset>
    <legend>"This log has values that are already entered. What does it hold?"</legend>
    for extent in Extent.all {
      <label>
        <input type="radio" name="extent" checked={chosen == extent} on.change={on.answer(extent)}/>
        {extent.words}
      </label>
    }
  </fieldset>
}

view Preview(batches: [Batch]) {
  <ul class="preview">
    for batch in batches {
      <li>
        "{batch.name} "
        <span class="measured">{write_runs(batch.runs)}</span>
        if batch.skipped > 0 { <i>" skipping {batch.skipped} already entered"</i> }
      </li>
    }
  </ul>
}
