// The form that adds a claim, changes one or deletes one.
import icons { Icon }
import ./comparison_fields { ComparisonFields }
import ./form_dialog { FormDialog }
import ./sweep_fields { SweepFields }
import ../notebook
import ../rules/agenda { Standing }
import ../rules/change { Change }
import ../rules/claim_draft { ClaimDraft, ComparisonDraft }
import ../rules/conclusion { Basis }
import ../rules/sweep { Sweep }

var is_open = false
var draft = ClaimDraft {}
var problem: Text? = none

// The claim as it was when the form opened, or none for a new one.
var original: Standing? = none

pub fn open_new() {
  (@is_open, @draft, @problem, @original) = (true, ClaimDraft {}, none, none)
}

pub fn open(standing: Standing) {
  open_new()
  (@draft, @original) = (ClaimDraft.from(standing.conclusion), standing)
}

fn start_sweep() {
  label = (notebook.entries.first() else return).experiment.label
  @draft.sweep = Sweep { winner: label.method, metric: label.metric }
}

fn save() {
  conclusion = @draft.conclusion(notebook.current)
  wanted = Change.save_conclusion(@original?.id, conclusion, @original?.conclusion)
  if notebook.change("Saved the claim.", wanted) { @is_open = false }
}

fn delete(was: Standing) {
  wanted = Change.remove_conclusion(was.id, was.conclusion)
  if notebook.change("Deleted the claim.", wanted) { @is_open = false }
}

pub view ClaimDialog() {
  if @is_open {
    <FormDialog
      title={if @original is none { "New claim" } else { "Edit claim" }}
      submit="Save claim"
      problem={@problem}
      on.submit={save() catch mistake { @problem = mistake.message }}
      on.close={@is_open = false}
    >
      view extra() {
        if @original is some(was) {
          <button type="button" class="ghost danger" on.click={delete(was)}>"Delete"</button>
        }
      }
      <Fields/>
    </FormDialog>
  }
}

view Fields() {
  <label>
    "What the paper claims"
    <input
      placeholder="Our method beats the baseline on all three datasets."
      value={edit @draft.statement}
    />
  </label>
  <p class="eyebrow">"It's supported only if all of these hold"</p>
  for i in 0..@draft.rows.size {
    <ComparisonFields
      number={i + 1}
      row={edit @draft.rows[i]}
      on.remove={_ = @draft.rows.remove(i)}
    />
  }
  if @draft.sweep is some(sweep) {
    <SweepFields sweep={edit sweep} on.remove={@draft.sweep = none}/>
  }
  <div class="row">
    if @draft.sweep is none {
      <button type="button" on.click={start_sweep()}>
        <Icon name={icons.plus}/>"One method beats others"
      </button>
    }
    <button type="button" on.click={@draft.rows.push(ComparisonDraft {})}>
      <Icon name={icons.plus}/>"A single comparison"
    </button>
  </div>
  <fieldset>
    <legend>"How its comparisons are decided"</legend>
    for basis in Basis.all {
      <label>
        <input
          type="radio"
          name="basis"
          aria-label={basis.title}
          checked={@draft.basis == basis}
          on.change={@draft.basis = basis}
        />
        <span>"{basis.title} " <small class="muted">{basis.hint}</small></span>
      </label>
    }
  </fieldset>
}
