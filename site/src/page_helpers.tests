import json
import test_tabs { BrowserTab, css, open_tab, wait }
import ./rules/study { Study }

// Opens the page in a browser that has this study saved.
pub fn open_study(study: Study, address: Str) -> BrowserTab {
  tab = open_tab(address)
  tab.store(:unsent, "study", json.encode(study))
  tab.reload()
  tab
}

pub fn heading(tab: BrowserTab) -> Text { tab.texts(css("h1")).join("") }

// The claims' statuses, as they're shown beside the queue.
pub fn statuses(tab: BrowserTab) -> List<Text> { tab.texts(css(".tile .stamp")) }

// The runs of the result that's in front of her.
pub fn runs_shown(tab: BrowserTab) -> Text { tab.texts(css(".runs li")).join(" ") }

pub fn add_runs(tab: BrowserTab, runs: Str) {
  tab.type("New runs", runs)
  tab.click("Add runs")
}

// The cells of a row in the table of results, counting from 1, without those that are blank.
pub fn result_row(tab: BrowserTab, number: Int) -> Text {
  cells = tab.texts(css("tbody tr:nth-child({number}) > *"))
  cells.filter(cell => not cell.is_blank()).join(" | ")
}

// Picks each name in a field that takes several.
pub fn pick(tab: BrowserTab, field: Str, names: [Str]) {
  for name in names {
    tab.type(field, name)
    tab.click(css("[role=option]", text: name))
  }

  tab.press("tab")
}

pub fn turn_to(tab: BrowserTab, method: Str) {
  tab.click("Queue")
  tab.click(css(".rail a[aria-label={method}]"))
}

pub fn choose_in_menu(tab: BrowserTab, item: Str) {
  tab.click("Study")
  tab.click(item)
}

// The next five each open a form and leave it open, so that a test can look before it saves.
pub fn begin_new_study(tab: BrowserTab, title: Str? = none) {
  choose_in_menu(tab, "New study")
  if title is some(typed) { tab.type("The paper's title", typed) }
}

pub fn choose_file(tab: BrowserTab, text: Str) {
  tab.add_file("study.json", "application/json", text.bytes)
  tab.type(css("header input[type=file]"), "study.json")
  wait(1s)
}

pub fn paste_table(tab: BrowserTab, table: Str) {
  tab.click("Paste a table")
  tab.type("The table", table)
}

pub fn paste_log(tab: BrowserTab, log: Str) {
  tab.click("Paste runs")
  tab.type("The log", log)
}

pub fn begin_claim(tab: BrowserTab, statement: Str) {
  tab.click("Add a claim")
  tab.type("What the paper claims", statement)
}

pub fn start_study(tab: BrowserTab, title: Str? = none) {
  begin_new_study(tab, title: title)
  tab.click("Start")
}

// Adds a result from the results' screen, and turns to it at the queue.
pub fn add_and_turn_to(tab: BrowserTab, method: Str) {
  tab.click("Results")
  paste_table(tab, "Method,Poems\n{method},50")
  tab.click("Add these results")
  tab.click("{method} on Poems")
}

pub fn saved_text(tab: BrowserTab) -> Text {
  tab.stored(:unsent, "study") else panic("nothing is saved")
}

// Changes the saved study's text as another tab would, but this tab has yet to hear of it.
pub fn save_unheard(tab: BrowserTab, from: Str, to: Str) {
  expect saved_text(tab).contains(from)
  tab.store(:unsent, "study", saved_text(tab).replace(from, to), is_heard: false)
}
