import json
import test_tabs { BrowserTab, css, open_tab }
import ./rules/study { Study }

// Opens the page in a browser that has this study saved.
pub fn open_study(study: Study, address: Str) -> BrowserTab {
  tab = open_tab(address)
  tab.store(:unsent, "study", json.encode(study))
  tab.reload()
  tab
}

pub fn heading(tab: BrowserTab) -> Text { tab.texts(css("h1")).join("") }

// The claims' statuses, as they're shown beside the queue.
pub fn statuses(tab: BrowserTab) -> List<Text> { tab.texts(css(".tile .stamp")) }

// The runs of the result that's in front of her.
pub fn runs_shown(tab: BrowserTab) -> Text { tab.texts(css(".runs li")).join(" ") }

pub fn add_runs(tab: BrowserTab, runs: Str) {
  tab.type("New runs", runs)
  tab.click("Add runs")
}

// The cells of a row in the table of results, counting from 1, without those that are blank.
pub fn result_row(tab: BrowserTab, number: Int) -> Text {
  cells = tab.texts(css("tbody tr:nth-child({number}) > *"))
  cells.filter(cell => not cell.is_blank()).join(" | ")
}

// Picks each name in a field that takes several.
pub fn pick(tab: BrowserTab, field: Str, names: [Str]) {
  for name in names {
    tab.type(field, name)
    tab.click(css("[role=option]", text: name))
  }

  tab.press("tab")
}

pub fn start_study(tab: BrowserTab) {
  tab.click("Start your own study")
  tab.type("The paper's title", "Shortcuts")
  tab.click("Start")
}

// Adds a result from the results' screen, and turns to it at the queue.
pub fn add_and_turn_to(tab: BrowserTab, method: Str) {
  tab.click("Results")
  tab.click("Paste a table")
  tab.type("The table", "Method,Poems\n{method},50")
  tab.click("Add these results")
  tab.click("{method} on Poems")
}
