import test_tabs { css, open_tab, wait }
import ../page_helpers { choose_in_menu }

with test_tabs

test "a form that was opened for one study can neither save nor delete in another" {
  (address, opener, submit) = each(
    ("/?screen=claims", "Edit claim 1", "Save claim"),
    ("/?result=1", "Edit this result", "Save result"),
  )
  (first, second) = (open_tab(address), open_tab("/"))
  first.click(opener)
  expect first.texts(css("dialog footer button")) == ["Delete", "Cancel", submit]

  // The two studies are alike, so only their identities tell the form that it's in the wrong one.
  choose_in_menu(second, "Open the example")
  second.click("Open")
  wait(1s)
  expect first.has_text(css("dialog .alert"), "Another tab has opened a different study.")
  expect first.texts(css("dialog footer button")) == ["Cancel", submit]

  first.click(submit)
  expect first.is_visible(css("dialog")) and not first.has_text(css(".toasts"), "Saved")
}
