import test_tabs { css, open_tab }
import ../page_helpers { add_runs, result_row }

with test_tabs

test "the report gives each claim's status, and the reruns that are still needed" {
  tab = open_tab("/")
  tab.click("Matches")
  tab.click("Differs")
  tab.type("How many more", "1")
  tab.click("Needs more runs")
  tab.click("Report")
  expect tab.texts(css(".summary")) == ["5 claims: 2 supported, 1 not supported, 2 open."]
  expect tab.texts(css(".stamp")) == ["Supported", "Supported", "Not supported", "Open", "Open"]
  expect tab.texts(css(".scoreboard [data-state=not_supported]")) == ["3"]
  expect tab.texts(css(".reruns li")) == [
    "Tern on 10% of Reviews (accuracy): not run yet. Holds up claim 5.",
    "Tern on one CPU (latency in ms): needs 3 more runs, with 2 done. Holds up claim 4.",
    "Full tuning on one CPU (latency in ms): needs 1 more run, with 3 done. Holds up claim 4.",
  ]
  expect tab.has_text(css(".notes"), "Every seed falls short.")
}

test "a rerun that has been done is waiting for a verdict instead" {
  tab = open_tab("/?result=9")
  add_runs(tab, "12.1 12.2 12.0")
  tab.click("Report")
  expect tab.count(css(".reruns li")) == 1
  expect tab.texts(css(".unjudged li"))[0]
    == "Tern on one CPU (latency in ms): has 5 runs and no verdict. Holds up claim 4."
}

test "the report is copied and downloaded as it stands" {
  tab = open_tab("/")
  tab.click("Matches")
  tab.click("Report")
  tab.click("Copy")
  tab.click("Download Markdown")
  copied = tab.copied() else panic("nothing was copied")
  expect copied.contains("5 claims: 2 supported, 0 not supported, 3 open.")
  expect tab.downloads().map(it => it.text()) == [copied]
}

test "the report's table has every result of a large study" {
  set_time_limit(120s)
  tab = open_tab("/?screen=results")
  tab.click("Paste a table")
  tab.type("The table", "M,A,B\n" + List.filled_by(60, i => "M{i},{i}.0,{i}.50").join("\n"))
  tab.click("Add these results")
  tab.click("Report")
  expect tab.count(css("tbody a")) == 130
  expect result_row(tab, 130) == "M59 | B | 59.50 | – | – | 0 | Not run yet"
}

test "a result that has never been run says how many runs she asked for" {
  tab = open_tab("/?result=8")
  tab.click("Needs more runs")
  tab.click("Report")
  expect tab.texts(css(".reruns li"))[0]
    .ends_with("not run yet, and needs 3 runs. Holds up claim 5.")
}

test "she can ask for as many as 999 runs" {
  tab = open_tab("/?result=8")
  tab.type("How many more", "999")
  tab.click("Needs more runs")
  tab.click("Report")
  expect tab.has_text(css(".reruns"), "needs 999 runs")
}

test "the rerun that holds up the most claims is listed first, with each of them" {
  tab = open_tab("/?result=5")
  tab.click("Needs more runs")
  tab.click("Report")
  expect tab.texts(css(".reruns li"))[0]
    == "Tern on Patents (accuracy): needs 3 more runs, with 5 done. Holds up claims 1, 3."
}
