// A result's runs, and the field that adds more.
import ../judging
import ../rules/agenda { Entry }
import ../rules/figure { Figure }

pub view RunsForm(entry: Entry) {
  var problem: Text? = none

  <form on.submit={judging.add_typed_runs() catch mistake { @problem = mistake.message }}>
    <ul class="runs" aria-label="Your runs">
      for i, run in entry.experiment.evidence.runs key i {
        <li><Run run={run} printed={entry.experiment.evidence.printed.figure}/></li>
      }
    </ul>
    <div class="adding">
      <input
        id="new-runs"
        aria-label="New runs"
        placeholder="Type or paste runs"
        data-tip="Press A to come here, and Escape to leave"
        autocomplete="off"
        value={judging.new_runs}
        on.keydown.escape={Window.focus("result-title")}
        on.input={
          @problem = none
          judging.type_runs(value)
        }
      />
      <button class.primary={judging.is_adding_runs} disabled={not judging.is_adding_runs}>
        "Add runs"
      </button>
    </div>
    if @problem is some(message) {
      <small class="danger" role="alert">{message}</small>
    } else if judging.is_adding_runs {
      <small class="muted">"Add these runs, or clear them, before you give a verdict."</small>
    }
  </form>
}

// A long run is rounded, and has all of its digits on hover.
pub view Run(run: Figure, printed: Figure) {
  live short = run.shortened_for(printed)

  <span data-tip={if @short != run.written { run.written }}>
    {@short}
  </span>
}
