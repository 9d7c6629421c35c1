// Every claim, beside the queue, so that she sees each verdict arrive.
import ./badges { StageIcon, StatusBadge }
import ../judging
import ../notebook
import ../rules/agenda { Standing }
import ../rules/reasons { reason_for }
import ../rules/wording { name_of }

pub view ClaimsPanel() {
  <h2 class="eyebrow">"The paper's claims"</h2>
  if notebook.standings.is_empty() {
    <p class="muted">
      "None yet. " <a href="?screen=claims">"Add the claims"</a> " to see your verdicts reach them."
    </p>
  }
  <ol>
    for standing in notebook.standings { <ClaimTile standing={standing}/> }
  </ol>
}

view ClaimTile(standing: Standing) {
  live is_resting = judging.shown is some(entry) and standing.conclusion.rests_on(entry.id)
  live reason = reason_for(standing, notebook.unnoted.experiments)

  <li class="tile" class.resting={@is_resting}>
    <div class="top">
      <small>
        "Claim {standing.number}" if @is_resting { <b>" rests on this"</b> }
      </small>
      <StatusBadge key={standing.status} status={standing.status}/>
    </div>
    <p class="statement">{standing.conclusion.statement}</p>
    <div class="beads">
      for id in standing.conclusion.experiment_ids() { <Bead id={id}/> }
    </div>
    <small class="reason">{@reason}</small>
  </li>
}

// A link to one of the results under a claim.
view Bead(id: Int) {
  experiment = notebook.current.experiments.get(id) else return
  words = "{name_of(experiment.label)}: {experiment.stage().title}"

  <a
    class="bead"
    href="?result={id}"
    data-state={experiment.stage()}
    data-tip={words}
    aria-label={words}
    aria-current={if judging.shown?.id == id { "true" }}
  >
    <StageIcon stage={experiment.stage()}/>
  </a>
}
