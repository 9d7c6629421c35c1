import test_tabs { css, open_tab, wait }
import ./page_helpers { add_runs, heading, statuses }

with test_tabs

test "Undo takes back a verdict and returns to its result" {
  tab = open_tab("/")
  tab.click("Matches")
  tab.click("Undo")
  expect heading(tab) == "Tern on Tickets" and statuses(tab)[0] == "Open"
  tab.click("Redo")
  expect statuses(tab)[0] == "Supported"
}

test "Undo only brings a verdict back along with the runs that it was given on" {
  tab = open_tab("/?result=1")
  add_runs(tab, "12")
  tab.click("Undo")
  expect tab.count(css(".runs li")) == 5 and statuses(tab)[1] == "Supported"
}

test "typing a note is one step" {
  tab = open_tab("/")
  tab.type("Note for the report", "Se")
  tab.type("Note for the report", "Seeds")
  tab.click("Undo")
  expect tab.value("Note for the report") == "" and tab.is_disabled("Undo")
}

test "Undo can't erase what another tab did" {
  (first, second) = (open_tab("/"), open_tab("/?result=1"))
  first.click("Matches")
  add_runs(second, "91.4")
  wait(1s)
  expect first.is_disabled("Undo")
}
