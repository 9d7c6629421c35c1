// A study as it's saved to a file, where she may edit it by hand. It's read into looser types than
// a Study's, so that a slip can be mended or named.
import codec
import json { Json }
import sha256
import ./conclusion { Conclusion, Experiments }
import ./experiment { Evidence, Experiment, Label, Verdict, Withdrawn }
import ./mistake { Mistake }
import ./study { Paper, Study, are_distinct }
import ./wording { name_of }

const not_a_study = Mistake { message: "That file isn't a study that this page saved." }

// What a verdict was given on. A copy of the numbers wouldn't do, since a search and replace would
// change that too.
data Judged { run_count: Size, digest: Text }

data FiledExperiment {
  label: Label,
  note: Text = "",
  evidence: Evidence,
  verdict: Verdict? = none,
  withdrawn: Withdrawn? = none,
}

// An older file has no `judged`.
data StudyFile {
  paper: Paper = Paper {},
  experiments: List<(Int, FiledExperiment)> = [],
  conclusions: Map<Int, Conclusion> = Map(),
  next_id: Int,
  judged: Map<Int, Judged>? = none,
}

StudyFile is Json { is_saved = true }

pub fn write_study(study: Study) -> Text {
  var experiments = List<(Int, FiledExperiment)>(), judged = Map<Int, Judged>()
  for id, experiment in study.experiments {
    Experiment { label, note, evidence, verdict, withdrawn } = experiment
    experiments.push((id, FiledExperiment { label, note, evidence, verdict, withdrawn }))
    if verdict is not none { judged[id] = record_of(evidence) }
  }

  Study { paper, conclusions, next_id, .. } = study
  json.encode(StudyFile { paper, experiments, conclusions, next_id, judged })
}

pub fn read_study(text: Str) -> Study {
  (json.try_decode<StudyFile>(text) else fail not_a_study).open()
}

// If this text changes, every verdict in every file reopens.
fn record_of(evidence: Evidence) -> Judged {
  numbers = "{evidence.printed}: {evidence.runs.map(run => "{run}").join(" ")}"
  Judged { run_count: evidence.runs.size, digest: codec.hex(sha256.sha256(numbers)) }
}

fn StudyFile.open(self) -> Study {
  // A verdict stands only on the numbers that were judged, as far as the file can show.
  claim if succeeds and @judged is some(records) {
    every id, now in result.experiments {
      if now.verdict is not none { records.get(id) == record_of(now.evidence) }
    }
  }

  // Every result arrives with its numbers, and keeps its verdict if they're those that were judged.
  claim if succeeds {
    every (id, filed) in @experiments {
      result.experiments.get(id) is some(now)
        and (now.label, now.note, now.evidence) == (filed.label, filed.note, filed.evidence)
        and if @judged is none or @judged?.get(id) == record_of(filed.evidence) {
          now.verdict == filed.verdict
        }
    }
  }

  claim if succeeds { are_distinct(result.experiments) }

  var experiments: Experiments = Map()
  for (id, filed) in @experiments {
    invariant are_distinct(experiments)

    refuse_repeat(filed.label, experiments)
    if experiments.has(id) { fail not_a_study }
    experiments[id] = @open_experiment(id, filed)
  }

  Study.from_parts(@paper, experiments, @conclusions, @next_id) else fail not_a_study
}

fn refuse_repeat(label: Label, experiments: Experiments) {
  claim fails == any _, each in experiments { each.label.is_same_as(label) }

  for _, each in experiments {
    if each.label.is_same_as(label) {
      fail Mistake { message: "That file has {name_of(each.label)} twice." }
    }
  }
}

fn StudyFile.open_experiment(self, id: Int, filed: FiledExperiment) -> Experiment {
  var experiment = Experiment(filed.label, filed.evidence, withdrawn: filed.withdrawn)
  if filed.verdict is some(verdict) {
    if @judged is some(records) and records.get(id) != record_of(filed.evidence) {
      run_count = records.get(id)?.run_count else filed.evidence.runs.size
      experiment =
        Experiment(filed.label, filed.evidence, withdrawn: Withdrawn { verdict, run_count })
    } else if not experiment.judge(verdict, filed.evidence) {
      fail not_a_study
    }
  }

  experiment.note = filed.note
  experiment
}
