import test_tabs { BrowserTab, css, open_tab, role }
import ../page_helpers { open_study, paste_log, result_row, runs_shown, statuses }
import ../rules/experiment { Label }
import ../rules/helpers { against, evidence_of, rte_study }
import ../rules/study { Study }

with test_tabs

const whole_log = "The whole log so far: skip the values that are already entered"
const only_new = "Only new runs: skip nothing"
const ignore = "Ignore these columns"

test "a log reopens just the results that it has new runs for, and only counts once" {
  pasted = "method,dataset,value\nTern,Reviews,91.32\nTern,Reviews,92\nTern,Patents,77.12"
  tab = open_tab("/?screen=results")
  paste_log(tab, pasted)
  tab.click(whole_log)
  expect tab.texts(css(".preview li"))[0]
    == "Tern on Reviews (accuracy) 92 skipping 1 already entered"
  tab.click("Add these runs")
  expect tab.has_text(css(".toasts"), "Added 1 run. Claim 2 is open again.")
  expect result_row(tab, 1).ends_with("| 6 | Reopened")
  expect result_row(tab, 5).ends_with("| 5 | Differs")

  paste_log(tab, pasted)
  tab.click(whole_log)
  tab.click("Add these runs")
  expect tab.is_visible("There are no new runs in that log.")
}

test "every run in a log reaches its result, and repeats are added if she asks" {
  set_time_limit(120s)
  var pasted = "method,dataset,value"
  for _ in 0..10 { pasted += "\nTern,Reviews,91.32\nTern,Patents,77.12" }

  tab = open_tab("/?screen=results")
  paste_log(tab, pasted)
  tab.click(only_new)
  tab.click("Add these runs")
  expect result_row(tab, 1) == "Tern | Reviews | accuracy | 91.40 | 91.347 | 0.069 | 15 | Reopened"
  expect result_row(tab, 5) == "Tern | Patents | accuracy | 78.0 | 77.15 | 0.12 | 15 | Reopened"
}

const headings = "method,dataset,seed,value"

// The one result's runs are 70.0 and 72.2, and were judged to match.
fn open_two_runs() -> BrowserTab {
  open_study(rte_study("70.0 72.2", verdict: :matches), "/?screen=results")
}

test "a log that repeats a value adds nothing until she says what it holds" {
  lines = each("Ours,RTE,3,70.0\nOurs,RTE,4,71.1", "Ours,RTE,3,70.00")
  tab = open_two_runs()
  paste_log(tab, "{headings}\n{lines}")
  tab.click("Add these runs")
  expect tab.texts(css("dialog .alert"))
    == ["Say whether this is the whole log so far, or only new runs."]
  expect not tab.is_checked(whole_log) and not tab.is_checked(only_new)
  tab.click("Cancel")
  tab.click("Queue")
  expect statuses(tab) == ["Supported"]
}

test "a new seed that scores the same as an old run counts, in either kind of log" {
  (lines, answer) = each(
    ("Ours,RTE,3,70.0\nOurs,RTE,4,71.1", only_new),
    ("Ours,RTE,1,70.0\nOurs,RTE,2,72.2\nOurs,RTE,3,70.0\nOurs,RTE,4,71.1", whole_log),
  )
  tab = open_two_runs()
  paste_log(tab, "{headings}\n{lines}")
  tab.click(answer)
  tab.click("Add these runs")
  tab.click("Queue")
  expect runs_shown(tab) == "70.0 72.2 70.0 71.1" and statuses(tab) == ["Open"]
  tab.click("Matches")
  expect statuses(tab) == ["Not supported"]
}

test "a log with no value that's already entered is added with no question" {
  tab = open_two_runs()
  paste_log(tab, "{headings}\nOurs,RTE,3,71.1")
  expect tab.count(role(:radio)) == 0
  tab.click("Add these runs")
  tab.click("Queue")
  expect runs_shown(tab) == "70.0 72.2 71.1"
}

test "her answer about one log isn't taken for the next" {
  tab = open_two_runs()
  paste_log(tab, "{headings}\nOurs,RTE,1,70.0")
  tab.click(whole_log)
  if each(false, true) {
    tab.click("Cancel")
    tab.click("Paste runs")
  }

  tab.type("The log", "{headings}\nOurs,RTE,3,70.0\nOurs,RTE,4,71.1")
  expect tab.count(role(:radio)) == 2 and not tab.is_checked(whole_log)
  tab.click("Add these runs")
  expect tab.has_text(css("dialog .alert"), "Say whether")
}

fn open_unrun() -> BrowserTab { open_study(rte_study(""), "/?screen=results") }

test "runs on another dataset aren't mixed in when their column has another heading" {
  lines = "Ours,RTE,1,69.0\nOurs,SST-2,1,94.0"
  tab = open_unrun()
  paste_log(tab, "method,task,seed,value\n{lines}")
  tab.click("Add these runs")
  expect result_row(tab, 1).ends_with("| 0 | Not run yet")
  expect tab.texts(css(".others li")) == ["“task”: RTE, SST-2"]
  expect tab.has_text(css(".others"), "head it “dataset” or “metric”")
  expect tab.has_text(css("dialog .alert"), "agree to ignore")

  tab.type("The log", "{headings}\n{lines}")
  tab.click("Add these runs")
  expect tab.texts(css("dialog .alert")) == ["Line 3 doesn't fit any of your results."]
  expect not tab.is_visible(ignore)
}

test "a column is ignored once she agrees, and she isn't asked again for another line" {
  tab = open_unrun()
  paste_log(tab, "method,dataset,epoch,value\nOurs,RTE,3,69.0")
  tab.click(ignore)
  more = each("", " 70.0")
  if more != "" {
    tab.type("The log", "method,dataset,epoch,value\nOurs,RTE,3,69.0\nOurs,RTE,4,70.0")
  }

  tab.click("Add these runs")
  tab.click("Queue")
  expect runs_shown(tab) == "69.0{more}"
}

test "she's asked again if the columns change, or if she takes back her answer" {
  tab = open_unrun()
  paste_log(tab, "method,dataset,epoch,value\nOurs,RTE,3,69.0")
  tab.click(ignore)
  match each("renamed", "swapped", "unticked") {
    "renamed" => tab.type("The log", "method,dataset,split,value\nOurs,RTE,3,69.0")
    "swapped" => tab.type("The log", "method,dataset,value,epoch\nOurs,RTE,3,69.0")
    else => tab.click(ignore)
  }

  expect not tab.is_checked(ignore)
  tab.click("Add these runs")
  expect tab.has_text(css("dialog .alert"), "agree to ignore")
  expect result_row(tab, 1).ends_with("| 0 | Not run yet")
}

// Ours is printed 72.0 and Base 70.0. Neither has runs, and Ours is claimed to be higher.
fn open_unrun_pair() -> BrowserTab {
  var study = Study()
  for (method, printed) in [("Ours", "72.0"), ("Base", "70.0")] {
    study.add_experiment(Label { method }, evidence_of(printed, ""))
  }

  study.save_conclusion(none, against([2]))
  open_study(study, "/?screen=results")
}

fn run_counts(tab: BrowserTab) -> List<Text> { tab.texts(css("tbody td:nth-child(7)")) }

test "a log that has its seeded lines twice adds nothing, whatever she answers" {
  set_time_limit(120s)
  lines = "\nOurs,1,71\nOurs,2,72\nOurs,3,73\nBase,1,69\nBase,2,70\nBase,3,71"
  (once, twice) = ("method,seed,value{lines}", "method,seed,value{lines}{lines}")
  refusal = "Line 8 repeats line 2, seed and all. Take out the repeated lines."
  tab = open_unrun_pair()
  paste_log(tab, twice)
  tab.click("Add these runs")
  expect tab.texts(css("dialog .alert")) == [refusal] and run_counts(tab) == ["0", "0"]
  tab.click("Cancel")

  paste_log(tab, once)
  tab.click("Add these runs")
  tab.click("Queue")
  for _ in 0..2 { tab.click("Matches") }

  tab.click("Results")
  paste_log(tab, twice)
  if each(none, some(whole_log), some(only_new)) is some(choice) { tab.click(choice) }
  tab.click("Add these runs")
  expect tab.texts(css("dialog .alert")) == [refusal] and run_counts(tab) == ["3", "3"]
  tab.click("Cancel")
  tab.click("Claims")
  expect tab.texts(css("article .stamp")) == ["Inconclusive"]
  expect tab.has_text(css("article"), "-0.27 to 4.27")
}

test "lines that differ in any cell, or have no seed, are all runs" {
  tab = open_unrun_pair()
  paste_log(tab, "method,seed,value\nOurs,1,71\nOurs,2,71\nOurs,2,72\nOurs,,70\nOurs,,70")
  tab.click("Add these runs")
  paste_log(tab, "method,seed,fold,value\nBase,1,1,70\nBase,1,2,70")
  tab.click(ignore)
  tab.click("Add these runs")
  expect run_counts(tab) == ["5", "2"]
}

// Tries to add the log, and returns why it's refused.
fn refusal(tab: BrowserTab) -> List<Text> {
  tab.click("Add these runs")
  tab.texts(css("dialog .alert"))
}

test "a log with several mistakes is refused for one at a time, in a fixed order" {
  lines: List<Text> = [
    "method,seed,fold,value", "Ours,1,1,71", "Nobody,1,1,70", "Ours,1,1,71", "Ours,2",
  ]
  tab = open_unrun_pair()
  paste_log(tab, lines.join("\n"))
  expect refusal(tab) == ["Line 5 isn't valid CSV."]
  tab.type("The log", lines[..4].join("\n"))
  expect refusal(tab) == ["Line 4 repeats line 2, seed and all. Take out the repeated lines."]
  tab.type("The log", lines[..3].join("\n"))
  expect refusal(tab) == ["Rename the other columns, or agree to ignore them."]
  tab.click(ignore)
  expect not tab.is_visible(css("dialog .alert"))
  expect refusal(tab) == ["Line 3 doesn't fit any of your results."]
}

test "a log can be separated by semicolons" {
  tab = open_unrun_pair()
  paste_log(tab, "method;seed;value\nOurs;1;71\nOurs;2;72\nOurs;3;73")
  tab.click("Add these runs")
  expect result_row(tab, 1) == "Ours | 72.0 | 72.00 | 1.00 | 3 | To judge"
}
