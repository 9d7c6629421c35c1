// The form that adds a claim, changes one or deletes one.
import icons { Icon }
import ./comparison_fields { ComparisonFields }
import ./form_dialog { FormDialog }
import ./sweep_fields { SweepFields }
import ../notebook
import ../rules/agenda { Standing }
import ../rules/change { Change }
import ../rules/claim_draft { ClaimDraft, ComparisonDraft }
import ../rules/conclusion { Basis }
import ../rules/sweep { Sweep }

// `seen` is the claim as the form found it, or none for a new one.
data Opening { seen: Standing? }

var opening: Opening? = none

pub fn open_new() { @opening = Opening { seen: none } }

pub fn open(standing: Standing) { @opening = Opening { seen: standing } }

fn close() { @opening = none }

fn save(draft: ClaimDraft, seen: Standing?) {
  wanted = Change.save_conclusion(seen?.id, draft.conclusion(notebook.current), seen?.conclusion)
  if notebook.change("Saved the claim.", wanted) { close() }
}

fn delete(was: Standing) {
  wanted = Change.remove_conclusion(was.id, was.conclusion)
  if notebook.change("Deleted the claim.", wanted) { close() }
}

pub view ClaimDialog() {
  if @opening is some(Opening { seen }) { <ClaimForm key={seen?.id} seen={seen}/> }
}

view ClaimForm(seen: Standing?) {
  var draft = if seen is some(was) { ClaimDraft.from(was.conclusion) } else { ClaimDraft {} }
  var problem: Text? = none

  fn start_sweep() {
    label = (notebook.entries.first() else return).experiment.label
    @draft.sweep = Sweep { winner: label.method, metric: label.metric }
  }

  <FormDialog
    title={if seen is none { "New claim" } else { "Edit claim" }}
    submit="Save claim"
    problem={@problem}
    on.submit={save(@draft, seen) catch mistake { @problem = mistake.message }}
    on.close={close()}
  >
    view extra() {
      if seen is some(was) {
        <button type="button" class="ghost danger" on.click={delete(was)}>"Delete"</button>
      }
    }
    <label>
      "What the paper claims"
      <input
        placeholder="Our method beats the baseline on all three datasets."
        value={edit @draft.statement}
      />
    </label>
    <p class="eyebrow">"It's supported only if all of these hold"</p>
    for i in 0..@draft.rows.size {
      <ComparisonFields
        number={i + 1}
        row={edit @draft.rows[i]}
        on.remove={_ = @draft.rows.remove(i)}
      />
    }
    if @draft.sweep is some(sweep) {
      <SweepFields sweep={edit sweep} on.remove={@draft.sweep = none}/>
    }
    <div class="row">
      if @draft.sweep is none {
        <button type="button" on.click={start_sweep()}>
          <Icon name={icons.plus}/>"One method beats others"
        </button>
      }
      <button type="button" on.click={@draft.rows.push(ComparisonDraft {})}>
        <Icon name={icons.plus}/>"A single comparison"
      </button>
    </div>
    <fieldset>
      <legend>"How its comparisons are decided"</legend>
      for basis in Basis.all {
        <label>
          <input
            type="radio"
            name="basis"
            aria-label={basis.title}
            checked={@draft.basis == basis}
            on.change={@draft.basis = basis}
          />
          <span>"{basis.title} " <small class="muted">{basis.hint}</small></span>
        </label>
      }
    </fieldset>
  </FormDialog>
}
