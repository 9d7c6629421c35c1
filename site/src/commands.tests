import test_tabs { css, open_tab }
import ./page_helpers { heading }

with test_tabs

test "the queue can be worked from the keyboard" {
  tab = open_tab("/")
  for key in ["m", "s", "n", "s", "d"] { tab.press(key) }
  expect tab.is_visible("Tern on Tickets (accuracy): Matches")
  expect tab.is_visible("Full tuning on one CPU (latency in ms): Needs more runs")
  expect tab.is_visible("Ungated Tern on Patents (accuracy): Differs")

  // The one that's left has no runs to match.
  tab.press("m")
  expect heading(tab) == "Tern on 10% of Reviews"
  tab.press("a")
  expect tab.is_focused("New runs") and tab.value("New runs") == ""
}

test "a key gives no verdict from a note, or while runs are waiting to be added" {
  tab = open_tab("/")
  tab.press_in("Note for the report", "m")
  tab.type("New runs", "84")
  tab.press_in("Skip for now", "m")
  expect heading(tab) == "Tern on Tickets" and tab.texts(css(".result .pill")) == ["To judge"]
}

test "Escape leaves the runs' field, so that a key can give the verdict" {
  tab = open_tab("/?result=8")
  tab.type("New runs", "88.2 88.3")
  for key in ["enter", "escape", "m"] { tab.press(key) }
  expect tab.is_visible("Tern on 10% of Reviews (accuracy): Matches")
}

test "a key that's held down judges just one result" {
  key = each("m", "enter")
  tab = open_tab("/")
  tab.focus("Matches")
  tab.key_down(key)
  for _ in 0..3 { tab.key_repeat(key) }
  expect heading(tab) == "Ungated Tern on Patents"
}

test "a key does nothing to the study behind an open form" {
  tab = open_tab("/")
  tab.click("Matches")
  tab.click("Edit this result")
  tab.press_in("Cancel", each("m", "d", "n", "c", "ctrl+z"))
  tab.click("Cancel")
  expect heading(tab) == "Ungated Tern on Patents" and tab.texts(css("nav .count")) == ["3"]
}
