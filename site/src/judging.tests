import test_tabs { BrowserTab, css, open_tab, wait }
import ./page_helpers { add_and_turn_to, heading, start_study }

with test_tabs

type Step = add | undo | redo | new_study | new_study_elsewhere

// Result number n is called Mn, and has n typed as a run as soon as it's added.
fn add_and_type(tab: BrowserTab, number: Int) {
  add_and_turn_to(tab, "M{number}")
  expect tab.value("New runs") == ""
  tab.type("New runs", "{number}")
}

test "typed runs stay with their own result, whatever comes and goes" {
  set_time_limit(120s)
  steps = [Step.all[each(0..Step.all.size)], Step.all[each(0..Step.all.size)], :add]
  (tab, other) = (open_tab("/"), open_tab("/"))
  start_study(tab)
  add_and_type(tab, 0)
  for i, step in steps {
    match step {
      :add => add_and_type(tab, i + 1)
      :undo => if not tab.is_disabled("Undo") { tab.click("Undo") }
      :redo => if not tab.is_disabled("Redo") { tab.click("Redo") }
      :new_study => start_study(tab)
      :new_study_elsewhere => {
        wait(1s)
        start_study(other)
        wait(1s)
      }
    }

    if tab.is_visible(css("#new-runs")) {
      number = heading(tab).strip_prefix("M")?.strip_suffix(" on Poems") else ""
      expect tab.value("New runs") == number
    }
  }
}
