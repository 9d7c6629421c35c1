import ./badges { StageIcon }
import ../judging
import ../notebook
import ../rules/agenda { Entry, next_after }
import ../rules/experiment { Stage, Verdict }

pub view VerdictButtons(entry: Entry) {
  live suggested_runs = judging.suggestion?.runs
  live id = entry.id

  task follow_suggestion {
    restart on @id, @suggested_runs

    judging.start_at_suggestion()
  }

  <div class="verdicts" role="group" aria-label="Your verdict">
    <Choice entry={entry} stage={:matches} letter="M" verdict={:matches}/>
    <Choice entry={entry} stage={:differs} letter="D" verdict={:differs}/>
    <Choice entry={entry} stage={:needs_runs} letter="N" verdict={judging.request}/>
    <Choice entry={entry} stage={:cant_run} letter="C" verdict={:cant_run}/>
    if next_after(notebook.queue, entry.id) is not none {
      <button
        class="link skip"
        data-tip="Next in the queue"
        data-tip-keys="S"
        on.click={judging.skip()}
      >
        if entry.experiment.verdict is none { "Skip for now" } else { "Back to the queue" }
      </button>
    }
    <label class="how-many">
      "How many more"
      <input
        type="number"
        min="1"
        max="999"
        value={judging.runs_wanted}
        on.input={judging.want_runs(value)}
      />
    </label>
  </div>
}

view Choice(entry: Entry, stage: Stage, letter: Literal, verdict: Verdict?) {
  <button
    class="choice"
    data-state={stage}
    aria-keyshortcuts={letter}
    aria-pressed={entry.experiment.stage() == stage}
    disabled={not (verdict is some(given) and judging.allows(given))}
    on.click={
      // The second half of a double click would land on the next result, which she hasn't seen.
      if event.click_count <= 1 { judging.judge(verdict else return) }
    }
  >
    <StageIcon stage={stage}/>
    {stage.title}
    <kbd class="wide-only" aria-hidden="true">{letter}</kbd>
  </button>
}
