import test_tabs { BrowserTab, css, open_tab, role, wait }
import ../page_helpers {
  add_runs, choose_file, choose_in_menu, heading, open_study, paste_log, result_row, runs_shown,
  turn_to,
}
import ../rules/helpers { unfinished_study }

with test_tabs

const cant_run = "Can't run"
const note = "Note for the report"

fn open_at(method: Str) -> BrowserTab {
  tab = open_study(unfinished_study(), "/")
  turn_to(tab, method)
  tab
}

fn stage_of(tab: BrowserTab, method: Str) -> Text {
  turn_to(tab, method)
  tab.texts(css(".result .pill")).join("")
}

// Turns to the report, and gives its headings, but for those of the claims and the table.
fn sections(tab: BrowserTab) -> List<Text> {
  tab.click("Report")
  tab.texts(css("h2")).filter(it => it != "Claim by claim" and it != "Every result")
}

test "a result that she can't run leaves the queue, and its note is the report's reason" {
  tab = open_at("Huge")
  expect tab.texts(css("nav .count")) == ["2"]
  tab.type(note, "Needs 64 GPUs")
  tab.click(cant_run)
  expect heading(tab) == "Tiny" and tab.texts(css("nav .count")) == ["1"]

  expect sections(tab) == ["Reruns still needed", "Verdicts still needed", "Couldn't be run"]
  expect tab.is_visible("None.") and tab.texts(css(".unjudged a")) == ["Tiny"]
  expect tab.texts(css(".unrunnable li")) == ["Huge: printed 80.10. Needs 64 GPUs"]
  expect result_row(tab, 3) == "Huge | 80.10 | – | – | 0 | Can't run"
  expect tab.texts(css(".stamp")) == ["Supported"]

  tab.click("Copy")
  copied = tab.copied() else panic("nothing was copied")
  expect copied.contains("**Supported.**") and not copied.contains("## Notes")
  expect copied.contains("| Huge |  |  | 80.10 | – | – | 0 | Can't run |")
  expect copied.contains("""
    ## Reruns still needed

    None.

    ## Verdicts still needed

    - **Tiny:** has 1 run and no verdict. No claim rests on it.

    ## Couldn't be run

    - **Huge:** printed 80.10. Needs 64 GPUs

    ## Every result
    """)
}

test "C clears the queue, and those results are grouped last and can be filtered" {
  tab = open_at("Tiny")
  tab.press("c")
  expect heading(tab) == "Huge"
  tab.press("c")
  expect heading(tab) == "The queue is clear" and not tab.is_visible("Reruns still needed")
  expect tab.texts(css(".rail h2")) == ["Matches · 2", "Can't run · 2"]

  expect sections(tab) == ["Reruns still needed", "Couldn't be run"]
  expect tab.texts(css(".unrunnable li"))
    == ["Huge: printed 80.10. No reason given.", "Tiny: printed 60.0, with 1 run. No reason given."]
  expect result_row(tab, 4) == "Tiny | 60.0 | 59.50 | – | 1 | Can't run"

  tab.click("Results")
  tab.click("Filter by Verdict")
  tab.click(role(:checkbox, cant_run))
  expect tab.texts(css("tbody a")) == ["Huge", "Tiny"]
}

test "Can't run replaces a request for runs, which new runs don't bring back" {
  tab = open_at("Tiny")
  tab.click("Needs more runs")
  expect tab.has_text(css("body"), "3 to come")
  tab.click("Report")
  expect tab.texts(css(".reruns a")) == ["Huge", "Tiny"]

  turn_to(tab, "Tiny")
  tab.click(cant_run)
  turn_to(tab, "Tiny")
  expect not tab.has_text(css("body"), "to come")
  tab.click("Report")
  expect tab.texts(css(".reruns a")) == ["Huge"]

  turn_to(tab, "Tiny")
  add_runs(tab, "60.5")
  expect stage_of(tab, "Tiny") == "Reopened"
  expect tab.texts(css(".withdrawn"))
    == ["You said “can't run” on 1 run. The numbers have changed since, so judge it again."]
  expect sections(tab) == ["Reruns still needed", "Verdicts still needed"]
  expect tab.texts(css(".reruns a")) == ["Huge"] and tab.texts(css(".unjudged a")) == ["Tiny"]
}

fn correct(tab: BrowserTab, field: Str, text: Str) {
  tab.click("Edit this result")
  tab.type(field, text)
  tab.click("Save result")
}

test "Can't run outlasts a new name or note, but not a corrected number or a log's run" {
  set_time_limit(120s)
  tab = open_at("Huge")
  tab.click(cant_run)
  turn_to(tab, "Huge")
  correct(tab, "Method", "Giant")
  tab.type(note, "Private data")
  expect stage_of(tab, "Giant") == cant_run

  correct(tab, "Printed number", "80.1")
  expect stage_of(tab, "Giant") == "Not run yet" and tab.texts(css("nav .count")) == ["2"]
  expect sections(tab) == ["Reruns still needed", "Verdicts still needed", "Notes"]
  expect tab.texts(css(".reruns a")) == ["Giant"]

  turn_to(tab, "Giant")
  tab.click(cant_run)
  expect stage_of(tab, "Giant") == cant_run
  tab.click("Results")
  paste_log(tab, "method,value\nGiant,80.3")
  tab.click("Add these runs")
  expect stage_of(tab, "Giant") == "Reopened"
}

test "Can't run can be replaced, undone and redone, and survives a reload and a file" {
  set_time_limit(120s)
  tab = open_at("Tiny")
  tab.click(cant_run)
  turn_to(tab, "Tiny")
  tab.click("Differs")
  expect stage_of(tab, "Tiny") == "Differs" and sections(tab) == ["Reruns still needed"]
  for (button, stage) in [("Undo", cant_run), ("Undo", "To judge"), ("Redo", cant_run)] {
    tab.click(button)
    expect stage_of(tab, "Tiny") == stage
  }

  tab.reload()
  expect stage_of(tab, "Tiny") == cant_run and runs_shown(tab) == "59.5"
  choose_in_menu(tab, "Save to a file")

  other = open_tab("/", browser: "laptop")
  choose_file(other, tab.downloads()[0].text())
  other.click("Open")
  expect stage_of(other, "Tiny") == cant_run and runs_shown(other) == "59.5"
}

test "Can't run isn't given while runs are typed, from a note, or by copying" {
  tab = open_at("Tiny")
  tab.type("New runs", "60")
  expect tab.is_disabled(cant_run)
  tab.press_in("Skip for now", "c")
  tab.type("New runs", "")
  expect not tab.is_disabled(cant_run)
  tab.press_in("Skip for now", "ctrl+c")
  tab.press_in(note, "c")
  tab.type(note, "cluster closed")
  expect heading(tab) == "Tiny" and stage_of(tab, "Tiny") == "To judge"
}

test "Can't run keeps another tab's note, and that tab's runs take it away" {
  (first, second) = (open_at("Tiny"), open_tab("/?result=4"))
  second.type(note, "cluster closed")
  wait(1s)
  first.click(cant_run)
  wait(1s)
  expect stage_of(second, "Tiny") == cant_run and second.value(note) == "cluster closed"
  add_runs(second, "60.5")
  wait(1s)
  expect stage_of(first, "Tiny") == "Reopened" and runs_shown(first) == "59.5 60.5"
}

test "all four answers can be read and pressed in a narrow window" {
  set_time_limit(120s)
  tab = open_at("Tiny")
  for width in [360, 390, 650, 880, 1160] {
    tab.resize(width, 800)
    expect not tab.overflows_horizontally(css("html"))
    expect not tab.overflows_horizontally(css(".verdicts"))
    for state in ["matches", "differs", "needs_runs", "cant_run"] {
      expect not tab.overflows_horizontally(css(".choice[data-state={state}]"))
    }
  }

  tab.resize(390, 800)
  for answer in ["Matches", "Differs", "Needs more runs", cant_run] {
    tab.click(answer)
    expect stage_of(tab, "Tiny") == answer

    // Three toasts at once would cover the buttons.
    wait(6s)
  }
}
