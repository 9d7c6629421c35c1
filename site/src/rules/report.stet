// What the report says besides its claims. The screen and the Markdown file both draw on this.
import ./agenda { Entry, entries, numbers_resting_on, queue, reruns, standings }
import ./conclusion { Status }
import ./experiment { Experiment }
import ./study { Paper, Study }
import ./suggestions { Suggestion, suggestions }
import ./wording { claims_text, dotted, name_of, verdict_text }

// In paragraphs.
pub const how_it_was_decided: List<Text> = [
  "A claim is open until every result that it rests on has been judged to match or to differ. "
    + "An interval is Welch's 95% interval for the left mean less the right.",
  "Allow for noise: a comparison holds if it's true throughout its interval, and fails if it's true "
    + "nowhere in it. Otherwise it's unclear, as it is if a result has just one run. A claim is not "
    + "supported if any comparison fails, else inconclusive if any is unclear, else supported.",
  "Means alone: a claim is supported if all of its comparisons hold between the means of the runs. "
    + "A comparison that its interval would make unclear is called a close call.",
  "Runs count as independent and unpaired. Nothing corrects for making many comparisons, or for "
    + "rerunning until one is clear.",
]

pub const about_suggestions = "Suggested, to settle the unclear comparisons. These are estimates, "
  + "which suppose that new runs will be like those so far."

// One line about a result.
pub data Remark { key id: Int, name: Text, text: Text }

pub data Report {
  title: Text,
  byline: Text,
  summary: Text,
  reruns: List<Remark>,
  suggested: List<Remark>,
  unjudged: List<Remark>,
  unrunnable: List<Remark>,
  notes: List<Remark>,
}

pub fn report_of(study: Study) -> Report {
  claim result.reruns.map(it => it.id) == reruns(study).map(it => it.id)
  claim result.suggested.map(it => it.id) == suggestions(study).map(it => it.id)
  claim result.unrunnable.map(it => it.id)
    == entries(study).filter(it => it.experiment.verdict == :cant_run).map(it => it.id)

  // What she can't run is never hidden, and never looks like unfinished work.
  claim every id, experiment in study.experiments {
    if experiment.verdict == :cant_run {
      mentions(result.unrunnable, id)
        and not mentions(result.reruns, id)
        and not mentions(result.suggested, id)
        and not mentions(result.unjudged, id)
    }
  }

  claim result.notes.map(it => it.id)
    == entries(study)
      .filter(it => not it.experiment.note.is_blank() and it.experiment.verdict != :cant_run)
      .map(it => it.id)

  unjudged = queue(study).filter(it => it.experiment.is_waiting_for_verdict())
  unrunnable = entries(study).filter(it => it.experiment.cant_be_run())
  noted = entries(study)
    .filter(it => not it.experiment.note.is_blank() and not it.experiment.cant_be_run())
  Report {
    title: if study.paper.title.is_empty() { "An untitled paper" } else { study.paper.title },
    byline: byline(study.paper),
    summary: summary_of(study),
    reruns: reruns(study).map(it => remark(it, what_it_needs(it) + what_it_holds_up(it, study))),
    suggested: suggestions(study).map(it => suggestion_remark(it, study)),
    unjudged: unjudged.map(it => remark(it, what_it_needs(it) + what_it_holds_up(it, study))),
    unrunnable: unrunnable.map(it => remark(it, why_it_wasnt_run(it.experiment))),
    notes: noted.map(it => remark(it, it.experiment.note.trim())),
  }
}

spec fn mentions(remarks: [Remark], id: Int) -> Bool {
  any each in remarks { each.id == id }
}

pub fn Report.has_reruns(self) -> Bool { not @reruns.is_empty() or not @suggested.is_empty() }

fn byline(paper: Paper) -> Text {
  dotted([paper.citation, if paper.rerun_by.is_empty() { "" } else { "Rerun by {paper.rerun_by}" }])
}

// As in "5 claims: 2 supported, 1 not supported, 0 inconclusive, 2 open."
pub fn summary_of(study: Study) -> Text {
  all = standings(study)
  if all.is_empty() { return "No claims have been entered." }
  counts =
    Status.all.map(status => "{all.count(it => it.status == status)} {status.title.lower_ascii()}")
  "{all.size.with_noun("claim", "claims")}: {counts.join(", ")}."
}

fn remark(entry: Entry, text: Str) -> Remark {
  Remark { id: entry.id, name: name_of(entry.experiment.label), text }
}

fn suggestion_remark(suggestion: Suggestion, study: Study) -> Remark {
  experiment = study.experiments.get(suggestion.id) else panic("a suggestion is for an experiment")
  remark(Entry { id: suggestion.id, experiment }, "{suggestion.words()}.")
}

fn what_it_needs(entry: Entry) -> Text {
  (done, to_come) = (entry.experiment.evidence.runs.size, entry.experiment.runs_to_come())
  if done == 0 and to_come > 0 {
    return "not run yet, and needs {to_come.with_noun("run", "runs")}."
  }

  if entry.experiment.verdict is some(verdict) {
    return "{verdict_text(verdict)}, with {done} done."
  }

  if done == 0 { return "not run yet." }
  lacking = if to_come > 0 { "{to_come} to come" } else { "no verdict" }
  "has {done.with_noun("run", "runs")} and {lacking}."
}

// As in "printed 60.0, with 1 run. The cluster closed."
fn why_it_wasnt_run(experiment: Experiment) -> Text {
  done = experiment.evidence.runs.size
  runs: Text = if done == 0 { "" } else { ", with {done.with_noun("run", "runs")}" }
  reason = if experiment.note.is_blank() { "No reason given." } else { experiment.note.trim() }
  "printed {experiment.evidence.printed}{runs}. {reason}"
}

fn what_it_holds_up(entry: Entry, study: Study) -> Text {
  numbers = numbers_resting_on(study, entry.id)
  if numbers.is_empty() { return " No claim rests on it." }
  " Holds up {claims_text(numbers)}."
}
