import test_tabs { BrowserTab, css, open_tab, wait }
import ./page_helpers { add_and_turn_to, choose_in_menu, heading, start_study }

with test_tabs

type Step = add | undo | redo | new_study | new_study_elsewhere

// Result number n is called Mn, and has n typed as a run as soon as it's added.
fn add_and_type(tab: BrowserTab, number: Int) {
  add_and_turn_to(tab, "M{number}")
  expect tab.value("New runs") == ""
  tab.type("New runs", "{number}")
}

test "typed runs stay with their own result, whatever comes and goes" {
  set_time_limit(120s)
  steps = [Step.all[each(0..Step.all.size)], Step.all[each(0..Step.all.size)], :add]
  (tab, other) = (open_tab("/"), open_tab("/"))
  start_study(tab)
  add_and_type(tab, 0)
  for i, step in steps {
    match step {
      :add => add_and_type(tab, i + 1)
      :undo => if not tab.is_disabled("Undo") { tab.click("Undo") }
      :redo => if not tab.is_disabled("Redo") { tab.click("Redo") }
      :new_study => start_study(tab)
      :new_study_elsewhere => {
        wait(1s)
        start_study(other)
        wait(1s)
      }
    }

    if tab.is_visible(css("#new-runs")) {
      number = heading(tab).strip_prefix("M")?.strip_suffix(" on Poems") else ""
      expect tab.value("New runs") == number
    }
  }
}

test "runs that were typed for one study don't turn up in the next" {
  tab = open_tab("/")
  tab.type("New runs", "84")
  choose_in_menu(tab, "Open the example")
  tab.click("Open")
  expect heading(tab) == "Tern on Tickets" and tab.value("New runs") == ""
}

test "runs that were typed for a new study don't turn up in the one that Undo brings back" {
  tab = open_tab("/")
  start_study(tab)
  add_and_turn_to(tab, "Wren")
  tab.type("New runs", "49")
  for _ in 0..2 { tab.click("Undo") }

  tab.click("Tern on Reviews (accuracy)")
  expect tab.value("New runs") == ""
}

test "runs that were typed for a result that's undone don't turn up in the next" {
  tab = open_tab("/")
  add_and_turn_to(tab, "Wren")
  tab.type("New runs", "49")
  tab.click("Undo")
  add_and_turn_to(tab, "Finch")
  expect tab.value("New runs") == ""
}

test "runs that were typed don't turn up in a study that another tab starts" {
  (first, second) = (open_tab("/?result=1"), open_tab("/"))
  first.type("New runs", "91.5")
  start_study(second)
  add_and_turn_to(second, "Wren")
  wait(1s)
  expect heading(first) == "Wren on Poems" and first.value("New runs") == ""
}
