// The form that adds a result, corrects one or deletes one.
import ./form_dialog { FormDialog }
import ../notebook
import ../rules/agenda { Entry }
import ../rules/change { Change, NewExperiment }
import ../rules/result_draft { ResultDraft }
import ../rules/wording { title_of }

var is_open = false
var draft = ResultDraft {}
var problem: Text? = none

// The result as it was when the form opened, or none for a new one.
var original: Entry? = none

pub fn open_new() {
  (@is_open, @draft, @problem, @original) = (true, ResultDraft {}, none, none)
}

pub fn open(id: Int) {
  entry = notebook.entries.first_where(it => it.id == id) else return
  (@is_open, @draft, @problem, @original) = (true, ResultDraft.from(entry.experiment), none, entry)
}

fn save() {
  label = @draft.label()
  evidence = @draft.evidence()
  wanted: Change = match @original {
    some(was) => :correct_experiment(was.id, label, evidence, was.experiment)
    none => :add_experiments([NewExperiment { label, evidence }])
  }

  if notebook.change("Saved {title_of(label)}.", wanted) { @is_open = false }
}

fn delete(entry: Entry) {
  done = "Deleted {title_of(entry.experiment.label)}."
  if notebook.change(done, :remove_experiment(entry.id, entry.experiment)) { @is_open = false }
}

pub view ResultDialog() {
  if @is_open {
    <FormDialog
      title={if @original is none { "New result" } else { "Edit result" }}
      submit="Save result"
      problem={@problem}
      on.submit={save() catch mistake { @problem = mistake.message }}
      on.close={@is_open = false}
    >
      view extra() {
        if @original is some(entry) {
          <button type="button" class="ghost danger" on.click={delete(entry)}>"Delete"</button>
        }
      }
      <Fields/>
    </FormDialog>
  }
}

view Fields() {
  <div class="fields">
    <label>"Method" <input placeholder="ResNet-50" value={edit @draft.method}/></label>
    <label>"Dataset or setting" <input placeholder="ImageNet" value={edit @draft.dataset}/></label>
    <label>"Metric" <input placeholder="accuracy" value={edit @draft.metric}/></label>
  </div>
  <div class="fields">
    <label>
      "Printed number"
      <input aria-label="Printed number" placeholder="76.30 ± 0.2" value={edit @draft.printed}/>
      <small>"Copy every digit, since 76.30 says more than 76.3."</small>
    </label>
    <label>"Where it's printed" <input placeholder="Table 2" value={edit @draft.source}/></label>
  </div>
  <label>
    "Measured runs"
    <textarea placeholder="76.12, 76.41, 76.28" value={edit @draft.runs}></textarea>
  </label>
  if @original?.experiment.verdict is not none {
    <small class="muted">"Changing the printed number or the runs reopens the verdict."</small>
  }
}
