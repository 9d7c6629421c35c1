import test_tabs { BrowserTab, css, open_tab, wait }
import ./page_helpers { add_runs, heading, paste_table, save_unheard, statuses }

with test_tabs

test "Undo takes back a verdict and returns to its result" {
  tab = open_tab("/")
  tab.click("Matches")
  tab.click("Undo")
  expect heading(tab) == "Tern on Tickets" and statuses(tab)[0] == "Open"
  tab.click("Redo")
  expect statuses(tab)[0] == "Supported"
}

test "Undo only brings a verdict back along with the runs that it was given on" {
  tab = open_tab("/?result=1")
  add_runs(tab, "12")
  tab.click("Undo")
  expect tab.count(css(".runs li")) == 5 and statuses(tab)[1] == "Supported"
}

test "typing a note is one step" {
  tab = open_tab("/")
  tab.type("Note for the report", "Se")
  tab.type("Note for the report", "Seeds")
  tab.click("Undo")
  expect tab.value("Note for the report") == "" and tab.is_disabled("Undo")
}

test "Undo can't erase what another tab did" {
  (first, second) = (open_tab("/"), open_tab("/?result=1"))
  first.click("Matches")
  add_runs(second, "91.4")
  wait(1s)
  expect first.is_disabled("Undo")
}

// Another tab adds a run of 60 to Ungated Tern.
fn add_unheard_run(tab: BrowserTab) { save_unheard(tab, `"76.86"`, `"76.86","60"`) }

test "a verdict is refused if there are runs that she hasn't seen" {
  tab = open_tab("/")
  tab.click("Matches")
  add_unheard_run(tab)
  tab.click("Differs")
  expect tab.has_text(css(".toasts"), "Look at it again.")
  expect statuses(tab)[2] == "Open" and tab.texts(css(".runs li")).last() == "60"
}

test "Undo can't erase a change that this tab has yet to hear of" {
  tab = open_tab("/")
  tab.click("Matches")
  tab.click("Skip for now")
  add_unheard_run(tab)
  if each(false, true) { tab.click("Matches") }
  for _ in 0..2 { tab.press("ctrl+z") }

  tab.visit("/?result=7")
  expect tab.texts(css(".runs li")).last() == "60"
}

test "a table that's refused partway adds nothing" {
  tab = open_tab("/")
  tab.click("Matches")
  tab.click("Results")
  paste_table(tab, "M,Patents\nWren,1\nFinch,2")
  tab.type("What it measures", "accuracy")

  // Another tab renames a result to Finch.
  save_unheard(tab, "Ungated Tern", "Finch")
  tab.click("Add these results")
  expect tab.has_text(css(".toasts"), "already a result")
  tab.reload()
  expect tab.count(css("tbody a")) == 10
}

test "runs aren't added to a study that this tab has yet to hear of" {
  tab = open_tab("/")
  tab.click("Matches")
  save_unheard(tab, `"identity":""`, `"identity":"x"`)
  add_runs(tab, "60")
  expect tab.has_text(css(".toasts"), "changed in another tab")
  expect tab.texts(css(".runs li")).last() == "76.86"
}
