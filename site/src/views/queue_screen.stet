import ./badges { StageIcon }
import ./claims_panel { ClaimsPanel }
import ./queue_done { QueueDone }
import ./result_card { ResultCard }
import ./welcome { ExampleNotice }
import ../judging
import ../notebook
import ../rules/agenda { Entry }
import ../rules/experiment { Stage }
import ../rules/wording { dotted, name_of, title_of }

pub view QueueScreen() {
  <main class="queue">
    <div class="middle">
      if notebook.is_example { <ExampleNotice/> }
      if judging.shown is some(entry) { <ResultCard entry={entry}/> } else { <QueueDone/> }
    </div>
    <aside class="claims" aria-label="All claims"><ClaimsPanel/></aside>
    <aside class="rail" aria-label="All results">
      for stage in Stage.all { <RailGroup stage={stage}/> }
    </aside>
  </main>
}

view RailGroup(stage: Stage) {
  live members = notebook.entries.filter(it => it.experiment.stage() == stage)

  if not @members.is_empty() {
    <h2 class="eyebrow">"{stage.title} · {@members.size}"</h2>
    for entry in @members { <RailLink entry={entry}/> }
  }
}

view RailLink(entry: Entry) {
  live label = entry.experiment.label
  live to_come = entry.experiment.runs_to_come()

  <a
    href="?result={entry.id}"
    aria-label={name_of(@label)}
    aria-current={if judging.shown?.id == entry.id { "true" }}
  >
    <StageIcon stage={entry.experiment.stage()}/>
    <span>
      <b>{title_of(@label)}</b>
      <small>
        {dotted([@label.metric, "{entry.experiment.evidence.printed}"])}
        if @to_come > 0 { " · {@to_come} to come" }
      </small>
    </span>
  </a>
}
