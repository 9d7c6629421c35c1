import test_tabs { BrowserTab, css, open_tab, role, wait }
import ./page_helpers { add_runs, heading, paste_table, save_unheard, statuses }

with test_tabs

test "Undo takes back a verdict and returns to its result" {
  tab = open_tab("/")
  tab.click("Matches")
  tab.click("Undo")
  expect heading(tab) == "Tern on Tickets" and statuses(tab)[0] == "Open"
  tab.click("Redo")
  expect statuses(tab)[0] == "Supported"
}

test "Undo only brings a verdict back along with the runs that it was given on" {
  tab = open_tab("/?result=1")
  add_runs(tab, "12")
  tab.click("Undo")
  expect tab.count(css(".runs li")) == 5 and statuses(tab)[1] == "Supported"
}

test "typing a note is one step" {
  tab = open_tab("/")
  tab.type("Note for the report", "Se")
  tab.type("Note for the report", "Seeds")
  tab.click("Undo")
  expect tab.value("Note for the report") == "" and tab.is_disabled("Undo")
}

test "Undo can't erase what another tab did" {
  (first, second) = (open_tab("/"), open_tab("/?result=1"))
  first.click("Matches")
  add_runs(second, "91.4")
  wait(1s)
  expect first.is_disabled("Undo")
}

// Another tab adds a run of 60 to Ungated Tern.
fn add_unheard_run(tab: BrowserTab) { save_unheard(tab, `"76.86"`, `"76.86","60"`) }

test "a verdict is refused if there are runs that she hasn't seen" {
  tab = open_tab("/")
  tab.click("Matches")
  add_unheard_run(tab)
  tab.click("Differs")
  expect tab.has_text(css(".toasts"), "Look at it again.")
  expect statuses(tab)[2] == "Open" and tab.texts(css(".runs li")).last() == "60"
}

test "Undo can't erase a change that this tab has yet to hear of" {
  tab = open_tab("/")
  tab.click("Matches")
  tab.click("Skip for now")
  add_unheard_run(tab)
  if each(false, true) { tab.click("Matches") }
  for _ in 0..2 { tab.press("ctrl+z") }

  tab.visit("/?result=7")
  expect tab.texts(css(".runs li")).last() == "60"
}

test "a table that's refused partway adds nothing" {
  tab = open_tab("/")
  tab.click("Matches")
  tab.click("Results")
  paste_table(tab, "M,Patents\nWren,1\nFinch,2")
  tab.type("What it measures", "accuracy")

  // Another tab renames a result to Finch.
  save_unheard(tab, "Ungated Tern", "Finch")
  tab.click("Add these results")
  expect tab.has_text(css(".toasts"), "already a result")
  tab.reload()
  expect tab.count(css("tbody a")) == 10
}

test "runs aren't added to a study that this tab has yet to hear of" {
  tab = open_tab("/")
  tab.click("Matches")
  save_unheard(tab, `"identity":""`, `"identity":"x"`)
  add_runs(tab, "60")
  expect tab.has_text(css(".toasts"), "changed in another tab")
  expect tab.texts(css(".runs li")).last() == "76.86"
}

test "she's told if what was saved can't be read" {
  tab = open_tab("/")
  tab.store(:unsent, "study", "damaged")
  tab.reload()
  expect tab.has_text(css(".toasts"), "couldn't be read")
}

// Saves each unreadable study that the menu offers, and returns what the files hold.
fn save_unreadable(tab: BrowserTab) -> List<Text> {
  before = tab.downloads().size
  tab.click("Study")
  for item in tab.texts(role(:menuitem)).filter(it => it.contains("unreadable")) {
    tab.click(role(:menuitem, item))
    tab.click("Study")
  }

  tab.press("escape")
  tab.downloads()[before..].map(it => it.text())
}

test "a saved study that can't be read can be saved to a file, even after other work" {
  tab = open_tab("/")
  expect save_unreadable(tab).is_empty()
  tab.store(:unsent, "study", "damaged")
  tab.reload()
  expect heading(tab) == "Tern on Tickets" and save_unreadable(tab) == ["damaged"]
  tab.click("Matches")
  expect save_unreadable(tab) == ["damaged"]
  tab.reload()
  expect statuses(tab)[0] == "Supported" and save_unreadable(tab) == ["damaged"]
}

type Event = damage | damage_again | judge | judge_elsewhere | reload

// A study that was cut short, with characters that a careless save would alter.
const cut_short = " \{\"paper\":\{\"title\":\"Élan\\u00e9 ± 𝛿\r\n"

test "every unreadable text that the browser holds is within reach, unchanged" {
  set_time_limit(120s)
  events = [Event.all[each(0..Event.all.size)], Event.all[each(0..Event.all.size)]]
  (tab, other) = (open_tab("/"), open_tab("/"))
  tab.store(:unsent, "study", "first")
  wait(1s)

  // The page's next save moves the text that's in the study's place aside.
  var set_aside = List<Text>(), in_place: Text? = "first"
  for event in events {
    match event {
      :damage | :damage_again => {
        in_place = if event == :damage { cut_short } else { "first" }
        tab.store(:unsent, "study", in_place)
      }
      :judge | :judge_elsewhere => {
        (if event == :judge { tab } else { other }).press("d")
        if in_place.take() is some(text) { set_aside.push(text) }
      }
      :reload => tab.reload()
    }

    wait(1s)
    var held = copy set_aside
    if in_place is some(text) and not held.has(text) { held.push(text) }
    expect save_unreadable(tab) == held
  }
}
