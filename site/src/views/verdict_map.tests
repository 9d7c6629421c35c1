import test_tabs { css, open_tab }

with test_tabs

test "each wire joins a result's row to its claim's, in the color of the verdict" {
  tab = open_tab("/?screen=claims")
  expect tab.count(css(".wires path")) == 13

  // The one result that differs is the fifth of ten, and the first and third of five claims use it.
  expect tab.texts(css(".source"))[4] == "Tern on Patents (accuracy)"
  tab.hover(css(".source:nth-child(5)"))
  expect tab.count(css(".wires path:not(.faded)")) == 2
  expect tab.attribute(css(".wires [data-state=differs]:nth-child(5)"), "d")
    == "M0 45 C50 45 50 10 100 10"
  expect tab.attribute(css(".wires [data-state=differs]:nth-child(8)"), "d")
    == "M0 45 C50 45 50 50 100 50"
}
