// One result, with all that she needs to judge it.
import icons { Icon }
import ./badges { StageBadge }
import ./number_line { NumberLine }
import ./result_dialog
import ./runs_form { Run, RunsForm }
import ./verdict_buttons { VerdictButtons }
import ../judging
import ../rules/agenda { Entry }
import ../rules/experiment { Evidence }
import ../rules/figure { Printed }
import ../rules/spread { reading_of, spread_of }
import ../rules/wording { dotted, title_of, verdict_text }

pub view ResultCard(entry: Entry) {
  live label = entry.experiment.label
  live evidence = entry.experiment.evidence
  live to_come = entry.experiment.runs_to_come()

  <article class="card result">
    <header>
      <hgroup aria-live="polite">
        <h1 id="result-title" tabindex="-1">{title_of(@label)}</h1>
        <p class="muted">{dotted([@label.metric, @label.source])}</p>
      </hgroup>
      <StageBadge stage={entry.experiment.stage()}/>
      <button
        class="ghost icon small"
        aria-label="Edit this result"
        data-tip="Edit this result"
        on.click={result_dialog.open(entry.id)}
      >
        <Icon name={icons.pencil}/>
      </button>
    </header>
    if entry.experiment.withdrawn is some(earlier) {
      <p class="withdrawn">
        "You said “{verdict_text(earlier.verdict)}” on {earlier.run_count.with_noun("run", "runs")}. "
        if @to_come > 0 {
          "It has {@to_come} to come, unless you judge it again."
        } else {
          "The numbers have changed since, so judge it again."
        }
      </p>
    }
    <dl class="versus">
      <PrintedSide printed={@evidence.printed}/>
      <RunsSide evidence={@evidence}/>
    </dl>
    <NumberLine key={entry.id} evidence={@evidence}/>
    <p class="reading">{reading_of(@evidence).sentence}</p>
    <RunsForm key={entry.id} entry={entry}/>
    if judging.suggestion is some(suggestion) {
      <p class="suggestion">"Suggested: {suggestion.words()}. That's an estimate."</p>
    }
    <VerdictButtons entry={entry}/>
    <textarea
      key={entry.id}
      rows="1"
      aria-label="Note for the report"
      placeholder="A note for the report: seeds, hardware, what the paper left out…"
      value={entry.experiment.note}
      on.input={judging.write_note(value)}
    ></textarea>
  </article>
}

view PrintedSide(printed: Printed) {
  <div class="theirs">
    <dt class="eyebrow">"The paper prints"</dt>
    <dd class="big"><mark>"{printed}"</mark></dd>
    <dd>"Rounded from {printed.figure.range_text()}"</dd>
  </div>
}

view RunsSide(evidence: Evidence) {
  live printed = evidence.printed.figure

  <div class="hers">
    if spread_of(evidence.runs) is some(found) {
      if found.deviation_text(@printed) is some(deviation) {
        <dt class="eyebrow">"Your mean of {evidence.runs.size} runs"</dt>
        <dd class="big">
          "{found.mean_text(@printed)} " <small>"({found.offset_text(@printed)})"</small>
        </dd>
        <dd>
          "Runs from " <Run run={found.lowest} printed={@printed}/>
          " to " <Run run={found.highest} printed={@printed}/>
          ", SD {deviation}"
        </dd>
      } else {
        <dt class="eyebrow">"Your only run"</dt>
        <dd class="big">
          <Run run={found.lowest} printed={@printed}/>
          " " <small>"({found.offset_text(@printed)})"</small>
        </dd>
      }
    } else {
      <dt class="eyebrow">"Your runs"</dt>
      <dd class="big">"None yet"</dd>
    }
  </div>
}
