// The words for results and verdicts, which the screens and the report share.
import ./experiment { Label, Verdict }

// As in "Tern on Reviews".
pub fn title_of(label: Label) -> Text {
  if label.dataset.is_empty() { label.method } else { "{label.method} on {label.dataset}" }
}

// As in "Tern on Reviews (accuracy)".
pub fn name_of(label: Label) -> Text {
  if label.metric.is_empty() { title_of(label) } else { "{title_of(label)} ({label.metric})" }
}

// Joins whichever parts have been filled in.
pub fn dotted(parts: [Text]) -> Text { parts.filter(part => not part.is_empty()).join(" · ") }

// As in "claim 2" or "claims 1, 3".
pub fn claims_text(numbers: [Int]) -> Text {
  "{if numbers.size == 1 { "claim" } else { "claims" }} {numbers.map(it => "{it}").join(", ")}"
}

pub fn verdict_text(verdict: Verdict) -> Text {
  match verdict {
    :matches => "matches"
    :differs => "differs"
    :needs_runs(count) => "needs {count.with_noun("more run", "more runs")}"
    :cant_run => "can't run"
  }
}
