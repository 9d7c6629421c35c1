// The form that adds a result, corrects one or deletes one.
import ./form_dialog { FormDialog }
import ../notebook
import ../rules/agenda { Entry }
import ../rules/change { Change, NewExperiment }
import ../rules/result_draft { ResultDraft }
import ../rules/wording { title_of }

// `seen` is the result as the form found it, or none for a new one.
data Opening { seen: Entry? }

var opening: Opening? = none

pub fn open_new() { @opening = Opening { seen: none } }

pub fn open(id: Int) {
  entry = notebook.entries.first_where(it => it.id == id) else return
  @opening = Opening { seen: entry }
}

fn close() { @opening = none }

fn save(draft: ResultDraft, seen: Entry?) {
  label = draft.label()
  evidence = draft.evidence()
  wanted: Change = match seen {
    some(was) => :correct_experiment(was.id, label, evidence, was.experiment)
    none => :add_experiments([NewExperiment { label, evidence }])
  }

  if notebook.change("Saved {title_of(label)}.", wanted) { close() }
}

fn delete(was: Entry) {
  done = "Deleted {title_of(was.experiment.label)}."
  if notebook.change(done, :remove_experiment(was.id, was.experiment)) { close() }
}

pub view ResultDialog() {
  if @opening is some(Opening { seen }) { <ResultForm key={seen?.id} seen={seen}/> }
}

view ResultForm(seen: Entry?) {
  var draft = if seen is some(was) { ResultDraft.from(was.experiment) } else { ResultDraft {} }
  var problem: Text? = none

  <FormDialog
    title={if seen is none { "New result" } else { "Edit result" }}
    submit="Save result"
    problem={@problem}
    on.submit={save(@draft, seen) catch mistake { @problem = mistake.message }}
    on.close={close()}
  >
    view extra() {
      if seen is some(was) {
        <button type="button" class="ghost danger" on.click={delete(was)}>"Delete"</button>
      }
    }
    <div class="fields">
      <label>"Method" <input placeholder="ResNet-50" value={edit @draft.method}/></label>
      <label>
        "Dataset or setting" <input placeholder="ImageNet" value={edit @draft.dataset}/>
      </label>
      <label>"Metric" <input placeholder="accuracy" value={edit @draft.metric}/></label>
    </div>
    <div class="fields">
      <label>
        "Printed number"
        <input aria-label="Printed number" placeholder="76.30 ± 0.2" value={edit @draft.printed}/>
        <small>"Copy every digit, since 76.30 says more than 76.3."</small>
      </label>
      <label>"Where it's printed" <input placeholder="Table 2" value={edit @draft.source}/></label>
    </div>
    <label>
      "Measured runs"
      <textarea placeholder="76.12, 76.41, 76.28" value={edit @draft.runs}></textarea>
    </label>
    if seen?.experiment.verdict is not none {
      <small class="muted">"Changing the printed number or the runs reopens the verdict."</small>
    }
  </FormDialog>
}
