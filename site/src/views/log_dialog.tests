import test_tabs { css, open_tab }
import ../page_helpers { result_row }

with test_tabs

test "a log reopens just the results that it has new runs for, and only counts once" {
  pasted = "method,dataset,value\nTern,Reviews,91.32\nTern,Reviews,92\nTern,Patents,77.12"
  tab = open_tab("/?screen=results")
  tab.click("Paste runs")
  tab.type("The log", pasted)
  expect tab.texts(css(".preview li"))[0]
    == "Tern on Reviews (accuracy) 92 skipping 1 already entered"
  tab.click("Add these runs")
  expect tab.has_text(css(".toasts"), "Added 1 run. Claim 2 is open again.")
  expect result_row(tab, 1).ends_with("| 6 | Reopened")
  expect result_row(tab, 5).ends_with("| 5 | Differs")

  tab.click("Paste runs")
  tab.type("The log", pasted)
  tab.click("Add these runs")
  expect tab.is_visible("There are no new runs in that log.")
}

test "every run in a log reaches its result, and repeats are added if she asks" {
  set_time_limit(120s)
  var pasted = "method,dataset,value"
  for _ in 0..10 { pasted += "\nTern,Reviews,91.32\nTern,Patents,77.12" }

  tab = open_tab("/?screen=results")
  tab.click("Paste runs")
  tab.type("The log", pasted)
  tab.click("Skip values that are already entered")
  tab.click("Add these runs")
  expect result_row(tab, 1) == "Tern | Reviews | accuracy | 91.40 | 91.347 | 0.069 | 15 | Reopened"
  expect result_row(tab, 5) == "Tern | Patents | accuracy | 78.0 | 77.15 | 0.12 | 15 | Reopened"
}
