import test_tabs { BrowserTab, css, open_tab, wait }
import ./page_helpers {
  add_runs, begin_new_study, choose_file, choose_in_menu, heading, open_study, runs_shown,
  save_unheard, saved_text, start_study, statuses,
}
import ./rules/helpers { rte_study }
import ./rules/study_file { write_study }

with test_tabs

test "a new study is empty on every screen, and Undo brings back the old one" {
  tab = open_tab("/")
  start_study(tab, title: "Shortcuts")
  expect heading(tab) == "Begin with the paper's numbers"
  tab.click("Claims")
  expect tab.is_disabled("Add a claim")
  tab.click("Report")
  expect heading(tab) == "Shortcuts" and tab.is_visible("No claims have been entered.")
  tab.click("Undo")
  expect tab.count(css(".stamp")) == 5
}

test "a study that's saved to a file opens in another browser" {
  tab = open_tab("/")
  tab.click("Matches")
  choose_in_menu(tab, "Save to a file")

  other = open_tab("/", browser: "laptop")
  choose_file(other, tab.downloads()[0].text())
  agrees = each(true, false)
  other.click(if agrees { "Open" } else { "Cancel" })
  expect statuses(other)[0] == if agrees { "Supported" } else { "Open" }
  expect not other.is_visible("Open this study?")
}

test "a file that isn't a study changes nothing" {
  tab = open_tab("/")
  choose_file(tab, each(`{}`, "hello"))
  expect tab.has_text(css(".toasts"), "isn't a study") and tab.is_disabled("Undo")
}

// Saves a file whose one result was judged to match on 70.0 and 70.4, edits it, and chooses it.
fn choose_edited(from: Str, to: Str) -> BrowserTab {
  tab = open_study(rte_study("70.0 70.4", verdict: :matches), "/")
  choose_in_menu(tab, "Save to a file")
  saved = tab.downloads()[0].text()
  expect saved.contains(from)
  choose_file(tab, saved.replace(from, to))
  tab
}

test "a file whose numbers were edited opens with that verdict reopened" {
  (from, to, runs) = each(
    (`"70.4"`, `"70.4","75.0"`, "70.0 70.4 75.0"),
    ("71.2", "71.20", "70.0 70.4"),
    ("70.4", "79.4", "70.0 79.4"),
  )
  tab = choose_edited(from, to)
  tab.click("Open")
  expect statuses(tab) == ["Open"] and tab.texts(css(".rail h2")) == ["Reopened · 1"]
  expect runs_shown(tab) == runs and tab.has_text(css(".withdrawn"), "“matches” on 2 runs")
}

test "a file whose numbers are as they were keeps its verdict" {
  note = each("", "Slow.")
  tab = choose_edited(`"note":""`, "\"note\":\"{note}\"")
  tab.click("Open")
  tab.click("Ours on RTE (accuracy)")
  expect statuses(tab) == ["Not supported"] and tab.texts(css(".rail h2")) == ["Matches · 1"]
  expect runs_shown(tab) == "70.0 70.4" and tab.value("Note for the report") == note
}

test "a file that has one result twice is refused, by that result's name" {
  label = `{"method":"ours","dataset":"RTE","metric":"accuracy"}`
  copied =
    `{"label":` + label + `,"evidence":{"printed":"71.2","runs":["70.0"]},"verdict":"matches"}`
  tab = choose_edited(`}]],"conclusions"`, "}],[{each(2, 3)},{copied}]],\"conclusions\"")
  expect tab.texts(css("dialog")).is_empty()
  expect tab.has_text(css(".toasts"), "That file has Ours on RTE (accuracy) twice.")
  expect tab.is_disabled("Undo") and tab.texts(css(".rail h2")) == ["Matches · 1"]
}

// Ours and Base, as the browser held them before a claim could allow for noise.
const earlier_study = `{"identity":"1","paper":{"title":"","citation":"","rerun_by":""},`
  + `"experiments":[[1,{"label":{"method":"Ours","dataset":"","metric":"","source":""},"note":"",`
  + `"evidence":{"printed":"72.0","runs":["71","72","73"]},"verdict":"matches"}],`
  + `[2,{"label":{"method":"Base","dataset":"","metric":"","source":""},"note":"",`
  + `"evidence":{"printed":"71.0","runs":["70","71","72"]},"verdict":"matches"}]],`
  + `"conclusions":[[3,{"statement":"Ours wins.","comparisons":[{"left":1,"relation":"higher",`
  + `"right":{"experiment":2}}]}]],"next_id":4}`

// A file had the digests of "72.0: 71 72 73" and "71.0: 70 71 72".
const earlier_digests = `"judged":[[1,{"run_count":3,"digest":`
  + `"51f3f99a8acb52bc3eb79facf3121b47ef672fb61131ffd6a89aa35201b4cd2f"}],[2,{"run_count":3,"digest":`
  + `"d0e1b1288f31a3432ee7a887d5f19bc30716a9e8834e93daf2918c4338256672"}]]`

test "a claim that was saved earlier goes by the means, until she has it allow for noise" {
  set_time_limit(120s)
  tab = open_tab("/")
  if each(true, false) {
    tab.store(:unsent, "study", earlier_study)
    tab.reload()
  } else {
    choose_file(tab, earlier_study.replace(`"identity":"1"`, earlier_digests))
    tab.click("Open")
  }

  expect statuses(tab) == ["Supported"]
  tab.click("Claims")
  tab.click("Edit claim 1")
  expect tab.is_checked("Means alone")
  tab.click("Allow for noise")
  tab.click("Save claim")
  tab.click("Queue")
  expect statuses(tab) == ["Inconclusive"] and tab.texts(css(".rail h2")) == ["Matches · 2"]
  tab.click("Undo")
  expect statuses(tab) == ["Supported"]
  tab.click("Redo")
  expect statuses(tab) == ["Inconclusive"]
  tab.reload()
  expect statuses(tab) == ["Inconclusive"]

  choose_in_menu(tab, "Save to a file")
  other = open_tab("/", browser: "laptop")
  choose_file(other, tab.downloads()[0].text())
  other.click("Open")
  expect statuses(other) == ["Inconclusive"]
  other.click(css(".rail a[aria-label=Ours]"))
  add_runs(other, "72")
  expect statuses(other) == ["Open"]
}

test "starting a study is refused if another tab has added runs, until she opens the form again" {
  set_time_limit(120s)
  first = open_study(rte_study("70.0"), "/?result=1")
  second = open_tab("/?result=1")
  begin_new_study(first, title: "Shortcuts")
  first.click("Save the open study")
  add_runs(second, "61.5 62.5")
  wait(1s)
  first.click("Start")
  wait(1s)
  expect runs_shown(second) == "70.0 61.5 62.5"
  expect first.has_text(css(".toasts"), "changed in another tab since this form opened")
  expect first.value("The paper's title") == "Shortcuts" and first.address().ends_with("result=1")

  first.click("Cancel")
  expect runs_shown(first) == "70.0 61.5 62.5" and first.is_disabled("Undo")
  if each(false, true) {
    for tab in [first, second] {
      tab.reload()
      expect runs_shown(tab) == "70.0 61.5 62.5"
    }
  }

  begin_new_study(first)
  first.click("Start")
  expect heading(first) == "Begin with the paper's numbers"
}

type Replacement = new_study | example | file
type Work = runs | verdict | note | details | deletion | taken_back | other_study | unheard

// Opens a form that would replace the study, and returns the name of its button.
fn begin_replacing(tab: BrowserTab, replacement: Replacement) -> Text {
  match replacement {
    :new_study => begin_new_study(tab)
    :example => choose_in_menu(tab, "Open the example")
    :file => choose_file(tab, write_study(rte_study("50")))
  }

  if replacement == :new_study { "Start" } else { "Open" }
}

fn do_work(tab: BrowserTab, work: Work) {
  match work {
    :runs => add_runs(tab, "61.5")
    :verdict => tab.click("Differs")
    :note => tab.type("Note for the report", "Slow.")
    :details => {
      choose_in_menu(tab, "Paper details")
      tab.type("Your name", "Ada")
      tab.click("Save details")
    }
    :deletion => for item in ["Claims", "Edit claim 1", "Delete"] { tab.click(item) }
    :taken_back => {
      // The study ends as it began, but a file that she saved in between would lack the claim.
      do_work(tab, :deletion)
      wait(1s)
      tab.click("Undo")
    }
    :other_study => tab.click(begin_replacing(tab, :new_study))
    :unheard => save_unheard(tab, "70.0", "70.5")
  }

  wait(1s)
}

test "no form replaces the study once another tab has changed it in any way" {
  set_time_limit(120s)
  (replacement, work) = (each(Replacement.all), each(Work.all))
  first = open_study(rte_study("70.0"), "/?result=1")
  second = open_tab("/?result=1")
  button = begin_replacing(first, replacement)
  do_work(if work == :unheard { first } else { second }, work)
  left = saved_text(first)
  first.click(button)
  wait(1s)
  expect saved_text(first) == left
  expect first.has_text(
    css("body"),
    if work == :other_study { "opened a different study" } else { "since this form opened" },
  )

  first.click("Cancel")
  first.click(begin_replacing(first, replacement))
  expect saved_text(first) != left and not first.is_visible(css("dialog"))
}

test "another tab that changes nothing doesn't hold up a new study" {
  first = open_study(rte_study("70.0"), "/")
  begin_new_study(first)
  second = open_tab("/")
  for item in ["Report", "Study", "Paper details", "Save details"] { second.click(item) }

  second.reload()
  wait(1s)
  first.click("Start")
  expect heading(first) == "Begin with the paper's numbers"
}
