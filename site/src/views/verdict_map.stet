// A map of how the verdicts reach the claims. Pointing at either end picks out its wires.
import ./badges { StageIcon, StatusBadge }
import ../notebook
import ../rules/agenda { Entry, Standing }
import ../rules/wiring { Wire, wiring_of }
import ../rules/wording { name_of }

pub view VerdictMap() {
  // Experiments and conclusions draw their ids from one series, so this can be either's.
  var pointed_id: Int? = none
  live layout = wiring_of(notebook.current)

  <div class="card map" on.pointerleave={@pointed_id = none}>
    <div class="ends">
      for entry in @layout.sources {
        <Source entry={entry} on.pointerenter={@pointed_id = entry.id}/>
      }
    </div>
    <div class="wires">
      <svg viewBox="0 0 100 100" preserveAspectRatio="none" aria-hidden="true">
        for i, wire in @layout.wires key i { <Curve wire={wire} pointed_id={@pointed_id}/> }
      </svg>
    </div>
    <div class="ends">
      for standing in notebook.standings {
        <Target standing={standing} on.pointerenter={@pointed_id = standing.id}/>
      }
    </div>
  </div>
}

view Source(entry: Entry, ...a) {
  live stage = entry.experiment.stage()

  <a class="source" href="?result={entry.id}" data-tip={@stage.title} ...>
    <span class="words">{name_of(entry.experiment.label)}</span>
    <span class="socket" data-state={@stage}><StageIcon stage={@stage}/></span>
  </a>
}

view Curve(wire: Wire, pointed_id: Int?) {
  <path
    d="M0 {wire.from} C50 {wire.from} 50 {wire.to} 100 {wire.to}"
    data-state={wire.stage}
    class.faded={pointed_id is some(id) and id != wire.experiment_id and id != wire.conclusion_id}
  />
}

view Target(standing: Standing, ...div) {
  <div class="target" data-state={standing.status} ...>
    <span class="words">"{standing.number}. {standing.conclusion.statement}"</span>
    <StatusBadge status={standing.status}/>
  </div>
}
