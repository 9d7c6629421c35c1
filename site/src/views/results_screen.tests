import test_tabs { BrowserTab, css, open_tab, role, wait }
import ../page_helpers { add_runs, result_row, statuses }

with test_tabs

fn add_result(tab: BrowserTab, method: Str, printed: Str, runs: Str) {
  tab.click("Add a result")
  tab.type(role(:field, "Method"), method)
  tab.type("Printed number", printed)
  tab.type("Measured runs", runs)
  tab.click("Save result")
}

test "the table sets each printed number beside her runs" {
  tab = open_tab("/?screen=results")
  expect result_row(tab, 5) == "Tern | Patents | accuracy | 78.0 | 77.22 | 0.20 | 5 | Differs"
  expect result_row(tab, 8) == "Tern | 10% of Reviews | accuracy | 88.20 | – | – | 0 | Not run yet"
}

test "a new result keeps its digits through a reload" {
  tab = open_tab("/?screen=results")
  add_result(tab, " Wren ", ".500", "0.4 0.6")
  tab.reload()
  expect result_row(tab, 11) == "Wren | .500 | 0.5000 | 0.1414 | 2 | To judge"
}

test "a form with a mistake stays open and saves nothing" {
  (method, printed, runs) = each(("", "1", ""), ("Wren", "76,3", ""), ("Wren", "1", "x"))
  tab = open_tab("/?screen=results")
  add_result(tab, method, printed, runs)
  expect tab.is_visible(css("dialog .alert"))
  tab.click("Cancel")
  expect tab.count(css("tbody a")) == 10
}

test "the same result can't be entered twice" {
  tab = open_tab("/?screen=results")
  add_result(tab, "Wren", "1", "")
  add_result(tab, "wren", "2", "")
  expect tab.has_text(css(".toasts"), "already a result") and tab.value("Printed number") == "2"
}

test "renaming keeps a verdict, and correcting a number reopens it" {
  tab = open_tab("/?result=1")
  tab.click("Edit this result")
  tab.type("Method", "Tern-L")
  tab.click("Save result")
  expect statuses(tab)[1] == "Supported"
  tab.click("Edit this result")
  tab.type(each("Printed number", "Measured runs"), "91.4")
  tab.click("Save result")
  expect statuses(tab)[1] == "Open"
}

test "a form that was left open can't erase runs that another tab has added" {
  (first, second) = (open_tab("/?result=1"), open_tab("/?result=1"))
  first.click("Edit this result")
  first.type("Where it's printed", "Table 9")
  add_runs(second, "12")
  wait(1s)
  first.click("Save result")
  wait(1s)
  expect first.has_text(css(".toasts"), "changed in another tab")
  expect second.texts(css(".runs li")).last() == "12"
}

test "a result can be deleted, unless a claim rests on it" {
  tab = open_tab("/?screen=results")
  add_result(tab, "Wren", "1", "")
  tab.click("Edit Wren")
  tab.click("Delete")
  tab.click("Edit Tern on Reviews (accuracy)")
  tab.click("Delete")
  expect tab.has_text(css(".toasts"), "A claim rests on this result.")
  tab.click("Cancel")
  expect tab.count(css("tbody a")) == 10
}

test "the verdict keys do nothing away from the queue" {
  tab = open_tab("/?screen=results")
  tab.press("m")
  expect tab.is_disabled("Undo")
}

test "a form that was left open can't delete runs that another tab has added" {
  first = open_tab("/?screen=results")
  add_result(first, "Wren", "1", "")
  first.click("Edit Wren")

  second = open_tab("/?screen=results")
  second.click("Wren")
  add_runs(second, "12 13")
  wait(1s)
  first.click("Delete")
  wait(1s)
  expect second.texts(css(".runs li")) == ["12", "13"]
  expect first.has_text(css(".toasts"), "changed in another tab")
}

test "a form that was left open can't put back a name that another tab has corrected" {
  (first, second) = (open_tab("/?result=1"), open_tab("/?result=1"))
  first.click("Edit this result")
  first.type("Where it's printed", "Table 9")
  second.click("Edit this result")
  second.type("Method", "Tern-L")
  second.click("Save result")
  wait(1s)
  first.click("Save result")
  wait(1s)
  expect second.texts(css("h1")) == ["Tern-L on Reviews"]
  expect first.has_text(css(".toasts"), "changed in another tab")
}
