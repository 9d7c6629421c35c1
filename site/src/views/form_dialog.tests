import test_tabs { css, open_tab, wait }
import ../page_helpers { add_and_turn_to, begin_claim, choose_in_menu, start_study, statuses }

with test_tabs

test "a form that was opened for one study can neither save nor delete in another" {
  (address, opener, submit) = each(
    ("/?screen=claims", "Edit claim 1", "Save claim"),
    ("/?result=1", "Edit this result", "Save result"),
  )
  (first, second) = (open_tab(address), open_tab("/"))
  first.click(opener)
  expect first.texts(css("dialog footer button")) == ["Delete", "Cancel", submit]

  // The two studies are alike, so only their identities tell the form that it's in the wrong one.
  choose_in_menu(second, "Open the example")
  second.click("Open")
  wait(1s)
  expect first.has_text(css("dialog .alert"), "Another tab has opened a different study.")
  expect first.texts(css("dialog footer button")) == ["Cancel", submit]

  first.click(submit)
  expect first.is_visible(css("dialog")) and not first.has_text(css(".toasts"), "Saved")
}

test "a claim that was begun for one study isn't saved in one that another tab starts" {
  (first, second) = (open_tab("/?screen=claims"), open_tab("/"))
  begin_claim(first, "Tern passes 40.")
  first.click("A single comparison")
  first.type("Result 1", "Tern on Reviews (accuracy)")
  first.type("Compared with 1", "A fixed number")
  first.type("Number 1", "40")

  start_study(second)
  add_and_turn_to(second, "Wren")
  wait(1s)
  first.click("Save claim")
  wait(1s)
  expect statuses(second).is_empty()
  expect first.has_text(css("dialog .alert"), "Another tab has opened a different study.")
}

test "a form that was refused and canceled opens again empty, and with no message" {
  no_columns = "The first line has to name a “method” column and a “value” column."
  (screen, opener, field, typed, message) = each(
    ("results", "Add a result", "Printed number", "71.2", "Name the method."),
    ("results", "Paste a table", "The table", "M,A\n,1", "Each row has to begin with its method."),
    ("results", "Paste runs", "The log", "a,b\n1,2", no_columns),
    ("claims", "Add a claim", "What the paper claims", "It wins.", "Add at least one comparison."),
  )
  tab = open_tab("/?screen={screen}")
  tab.click(opener)
  tab.type(field, typed)
  tab.click(css("dialog footer .primary"))
  expect tab.texts(css("dialog .alert")) == [message]
  tab.click("Cancel")
  tab.click(opener)
  expect tab.value(field) == "" and tab.texts(css("dialog .alert")).is_empty()
}
