import test_tabs { css, open_tab }
import ../page_helpers { add_runs }

with test_tabs

test "each comparison is given in the paper's numbers and in hers" {
  tab = open_tab("/?screen=claims")
  expect tab.texts(css(".numbers mark")) == [
    "91.40 vs 90.10", "84.7 vs 83.2", "78.0 vs 76.5", "91.40 vs 91", "78.0 vs 75.9", "12 vs 12",
    "88.20 vs 90.10",
  ]
  expect tab.texts(css(".numbers .measured")) == [
    "91.400 vs 90.120 (+1.280)", "84.61 vs 83.21 (+1.40)", "77.22 vs 76.50 (+0.72)",
    "91.400 vs 91 (+0.400)", "77.22 vs 76.96 (+0.26)", "13.7 vs 12.1 (+1.6)", "not run vs 90.120",
  ]
  expect tab.texts(css(".interval")) == [
    "1.100 to 1.460", "1.02 to 1.79", "0.45 to 0.99", "0.268 to 0.532", "-0.19 to 0.71",
    "-14.4 to 17.6",
  ]
  expect tab.texts(css(".outcome"))
    == ["Holds", "Holds so far", "Holds", "Holds", "Fails so far", "Fails so far", "No runs yet"]
  expect tab.texts(css(".sentence"))[4]
    == "Tern on Patents (accuracy) is at least 2 higher than Ungated Tern on Patents (accuracy)"

  // Only the latencies are a close call, since no other interval has a threshold in it.
  expect tab.count(css(".caution")) == 1 and tab.count(css("article:nth-child(4) .caution")) == 1
}

test "a close call is pointed out, and so is a comparison that the paper's numbers don't bear out" {
  tab = open_tab("/?result=3")
  add_runs(tab, "80.5")
  tab.click("Edit this result")
  tab.type("Printed number", "83.2")
  tab.click("Save result")
  tab.click("Claims")
  expect tab.texts(css("article:first-child .caution")) == [
    "A close call: within its interval, it could go either way.",
    "It doesn't hold in the paper's own numbers.",
  ]
}
