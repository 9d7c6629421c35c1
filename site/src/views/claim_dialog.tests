import test_tabs { css, open_tab }

with test_tabs

test "a new claim is decided by the verdicts that are already in" {
  tab = open_tab("/?screen=claims")
  tab.click("Add a claim")
  tab.type("What the paper claims", "Tern gets about 78 on Patents.")
  tab.click("A single comparison")
  tab.type("Result 1", "Tern on Patents (accuracy)")
  tab.type("Relation 1", "is within … of")
  tab.type("Margin 1", "0.50")
  tab.type("Compared with 1", "A fixed number")
  tab.type("Number 1", "78")
  tab.click("Save claim")
  expect tab.texts(css(".sentence")).last() == "Tern on Patents (accuracy) is within 0.50 of 78"
  expect tab.texts(css("article .stamp")).last() == "Not supported"
}

test "a claim that's half filled in says what it lacks" {
  tab = open_tab("/?screen=claims")
  tab.click("Add a claim")
  tab.click("Save claim")
  expect tab.is_visible("Write down what the paper claims.")
  tab.type("What the paper claims", "It wins.")
  tab.click("Save claim")
  expect tab.is_visible("Add at least one comparison.")
  tab.click("A single comparison")
  tab.type("Result 1", "Tern on Patents (accuracy)")
  tab.click("Save claim")
  expect tab.is_visible("Comparison 1 needs something to compare with.")
  tab.type("Compared with 1", "Tern on Patents (accuracy)")
  tab.click("Save claim")
  expect tab.is_visible("Comparison 1 compares a result with itself.")
}

test "an edit counts once it's saved, and not if it's canceled" {
  tab = open_tab("/?screen=claims")
  for (button, status) in [("Cancel", "Open"), ("Save claim", "Supported")] {
    tab.click("Edit claim 1")
    tab.click("Remove comparison 2")
    tab.click(button)
    expect tab.texts(css("article .stamp"))[0] == status
  }
}

test "a claim can be deleted" {
  tab = open_tab("/?screen=claims")
  tab.click("Edit claim 1")
  tab.click("Delete")
  expect tab.texts(css("article h3"))[0] == "Tern passes 91% accuracy on Reviews."
}
