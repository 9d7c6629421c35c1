import test_tabs { BrowserTab, css, open_tab }
import ../page_helpers { add_runs, open_study, paste_table, result_row, statuses }
import ../rules/helpers { against, answer, field_study, lead_study, rte_study }

with test_tabs

test "the report gives each claim's status, and the reruns that are still needed" {
  tab = open_tab("/")
  tab.click("Matches")
  tab.click("Differs")
  tab.type("How many more", "1")
  tab.click("Needs more runs")
  tab.click("Report")
  expect tab.texts(css(".summary"))
    == ["5 claims: 2 supported, 1 not supported, 0 inconclusive, 2 open."]
  expect tab.texts(css(".stamp")) == ["Supported", "Supported", "Not supported", "Open", "Open"]
  expect tab.texts(css(".scoreboard [data-state=not_supported]")) == ["3"]
  expect tab.texts(css(".reruns li")) == [
    "Tern on 10% of Reviews (accuracy): not run yet. Holds up claim 5.",
    "Tern on one CPU (latency in ms): needs 3 more runs, with 2 done. Holds up claim 4.",
    "Full tuning on one CPU (latency in ms): needs 1 more run, with 3 done. Holds up claim 4.",
  ]
  expect tab.has_text(css(".notes"), "Every seed falls short.")
}

test "a rerun that has been done is waiting for a verdict instead" {
  tab = open_tab("/?result=9")
  add_runs(tab, "12.1 12.2 12.0")
  tab.click("Report")
  expect tab.count(css(".reruns li")) == 1
  expect tab.texts(css(".unjudged li"))[0]
    == "Tern on one CPU (latency in ms): has 5 runs and no verdict. Holds up claim 4."
}

test "the report is copied and downloaded as it stands" {
  tab = open_tab("/")
  tab.click("Matches")
  tab.click("Report")
  tab.click("Copy")
  tab.click("Download Markdown")
  copied = tab.copied() else panic("nothing was copied")
  expect copied.contains("5 claims: 2 supported, 0 not supported, 0 inconclusive, 3 open.")
  expect tab.downloads().map(it => it.text()) == [copied]
}

test "the report's table has every result of a large study" {
  set_time_limit(120s)
  tab = open_tab("/?screen=results")
  paste_table(tab, "M,A,B\n" + List.filled_by(60, i => "M{i},{i}.0,{i}.50").join("\n"))
  tab.click("Add these results")
  tab.click("Report")
  expect tab.count(css("tbody a")) == 130
  expect result_row(tab, 130) == "M59 | B | 59.50 | – | – | 0 | Not run yet"
}

test "a result that has never been run says how many runs she asked for" {
  tab = open_tab("/?result=8")
  tab.click("Needs more runs")
  tab.click("Report")
  expect tab.texts(css(".reruns li"))[0]
    .ends_with("not run yet, and needs 3 runs. Holds up claim 5.")
}

test "she can ask for as many as 999 runs" {
  tab = open_tab("/?result=8")
  tab.type("How many more", "999")
  tab.click("Needs more runs")
  tab.click("Report")
  expect tab.has_text(css(".reruns"), "needs 999 runs")
}

test "the rerun that holds up the most claims is listed first, with each of them" {
  tab = open_tab("/?result=5")
  tab.click("Needs more runs")
  tab.click("Report")
  expect tab.texts(css(".reruns li"))[0]
    == "Tern on Patents (accuracy): needs 3 more runs, with 5 done. Holds up claims 1, 3."
}

// She has one run, asks for 3 more, and adds the first of them.
fn add_first_of_three() -> BrowserTab {
  tab = open_study(rte_study("70.0"), "/?result=1")
  tab.click("Needs more runs")
  add_from_report(tab, "70.5")
  tab
}

fn add_from_report(tab: BrowserTab, run: Str) {
  tab.visit("/?result=1")
  add_runs(tab, run)
  tab.click("Report")
}

test "a rerun stays on the list until all of the runs that she asked for are in" {
  tab = add_first_of_three()
  if each(false, true) { tab.reload() }
  told = "has 2 runs and 2 to come. Holds up claim 1."
  expect tab.texts(css(".reruns li")) == ["Ours on RTE (accuracy): {told}"]
  expect tab.count(css(".unjudged li")) == 0
  expect tab.texts(css(".reason")) == ["Waiting for runs of 1 result."]
  tab.click("Download Markdown")
  expect tab.downloads()[0]
    .text()
    .contains("## Reruns still needed\n\n- **Ours on RTE (accuracy):** {told}\n\n## Every result")

  add_from_report(tab, "70.1")
  expect tab.has_text(css(".reruns"), "has 3 runs and 1 to come.")
  add_from_report(tab, "70.2")
  expect tab.is_visible("None.") and tab.texts(css(".reason")) == ["Waiting for 1 verdict."]
  expect tab.texts(css(".unjudged li"))
    == ["Ours on RTE (accuracy): has 4 runs and no verdict. Holds up claim 1."]
}

test "a rerun that's partly in is back in the queue, with the number still to come" {
  tab = add_first_of_three()
  tab.click("Queue")
  expect tab.texts(css(".rail h2")) == ["Reopened · 1"] and statuses(tab) == ["Open"]
  expect tab.texts(css(".rail a small")) == ["accuracy · 71.2 · 2 to come"]
  expect tab.texts(css(".withdrawn"))
    == ["You said “needs 3 more runs” on 1 run. It has 2 to come, unless you judge it again."]

  add_runs(tab, "70.1 70.2")
  expect tab.texts(css(".rail a small")) == ["accuracy · 71.2"]
  expect tab.has_text(css(".withdrawn"), "The numbers have changed since, so judge it again.")
}

test "another verdict ends a rerun for good" {
  tab = add_first_of_three()
  tab.click("Queue")
  tab.click("Differs")
  tab.click("Report")
  expect tab.is_visible("None.")
  add_from_report(tab, "70.1")
  expect tab.is_visible("None.") and tab.count(css(".unjudged li")) == 1
}

fn markdown_in(tab: BrowserTab) -> Text {
  tab.click("Copy")
  tab.copied() else panic("nothing was copied")
}

test "suggested reruns are listed as estimates, on the screen and in the Markdown" {
  tab = open_study(lead_study(), "/")
  for screen in ["Queue", "Report"] {
    tab.click(screen)
    expect tab.texts(css(".suggested li"))
      == ["Ours: 6 more runs, for claim 1.", "Base: 6 more runs, for claim 1."]
    expect tab.has_text(css(".estimates"), "These are estimates") and not tab.is_visible("None.")
  }

  expect markdown_in(tab).contains("""
    1 claim: 0 supported, 0 not supported, 1 inconclusive, 0 open.

    ## Claim 1: Ours wins.

    **Inconclusive.** Its comparison is unclear in the runs.

    How it's decided: Allow for noise.

    - **Unclear:** Ours is higher than Base.
      Printed 72.0 vs 71.0. Measured 72.00 vs 71.00 (+1.00).
      95% interval -1.27 to 3.27.

    ## Reruns still needed

    {about_suggestions}

    - **Ours:** 6 more runs, for claim 1.
    - **Base:** 6 more runs, for claim 1.

    ## Every result
    """)
}

test "suggestions follow the reruns that she asked for, fewest first, with their claims" {
  var study = field_study([3, 4, 2])
  study.save_conclusion(none, against([4]))
  tab = open_study(study, "/?result=3")
  tab.click("Needs more runs")
  tab.click("Report")
  lines: List<Text> = [
    "A: needs 3 more runs, with 3 done. Holds up claim 1.",
    "B: 1 more run, for claims 1, 2.",
    "Ours: 6 more runs, for claims 1, 2.",
    "Base: 6 more runs, for claim 1.",
  ]
  expect tab.texts(css(".reruns li, .suggested li")) == lines
  expect markdown_in(tab)
    .replace("**", "")
    .contains("- {lines[0]}\n\n{about_suggestions}\n\n- {lines[1..].join("\n- ")}")
}

test "by the means alone, or once a comparison fails, the reruns are None" {
  study = if each(true, false) { lead_study(basis: :means) } else { field_study([3, 4, 2, 5]) }
  tab = open_study(study, "/?screen=report")
  expect tab.is_visible("None.") and tab.count(css(".estimates")) == 0
  expect markdown_in(tab).contains("## Reruns still needed\n\nNone.\n\n## Every result")
}

test "a comparison says so if 30 runs each are unlikely to settle it" {
  told = "30 runs each are unlikely to settle it."
  tab = open_study(lead_study(base: "71.1 72.1 73.1"), "/?screen=report")
  expect tab.texts(css(".stamp")) == ["Inconclusive"] and tab.is_visible("None.")
  expect tab.texts(css(".caution")) == [told]
  expect markdown_in(tab).contains("95% interval -2.37 to 2.17.\n  {told}")
}

test "a result that can't be run isn't suggested as a rerun, and keeps its runs in the report" {
  var study = lead_study()
  answer(edit study, 2, :cant_run)
  tab = open_study(study, "/?screen=report")
  expect tab.texts(css("h2"))
    == ["Claim by claim", "Reruns still needed", "Couldn't be run", "Every result"]
  expect tab.is_visible("None.") and tab.texts(css(".stamp")) == ["Open"]
  expect tab.texts(css(".unrunnable li")) == ["Base: printed 71.0, with 3 runs. No reason given."]
  expect result_row(tab, 2) == "Base | 71.0 | 71.00 | 1.00 | 3 | Can't run"
}
