import test_tabs { BrowserTab, css }

pub fn heading(tab: BrowserTab) -> Text { tab.texts(css("h1")).join("") }

// The claims' statuses, as they're shown beside the queue.
pub fn statuses(tab: BrowserTab) -> List<Text> { tab.texts(css(".tile .stamp")) }

pub fn add_runs(tab: BrowserTab, runs: Str) {
  tab.type("New runs", runs)
  tab.click("Add runs")
}
