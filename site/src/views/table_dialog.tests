import test_tabs { css, open_tab }
import ../page_helpers { open_study, paste_table, result_row }
import ../rules/helpers { rte_study }

with test_tabs

test "a pasted table adds what's new, and leaves alone what's there" {
  tab = open_tab("/?screen=results")
  paste_table(tab, "Method,Reviews,Poems\nTern,12,oops")
  tab.type("What it measures", "accuracy")
  tab.click("Add these results")
  expect tab.is_visible("“oops”, for Tern on Poems, isn't a number.")
  tab.type("The table", "Method,Reviews,Poems\nTern,12,60.00")
  expect tab.texts(css(".preview li"))
    == ["Tern on Reviews is already entered, and is left alone", "Tern on Poems 60.00"]
  tab.click("Add these results")
  expect result_row(tab, 1).starts_with("Tern | Reviews | accuracy | 91.40 |")
  expect result_row(tab, 11) == "Tern | Poems | accuracy | 60.00 | – | – | 0 | Not run yet"
}

test "a pasted number keeps its ± and its source" {
  tab = open_tab("/?screen=results")
  paste_table(tab, "Method,Poems\nWren,60.00 ± 0.10")
  tab.type("Where it's printed", "Table 4")
  tab.click("Add these results")
  tab.click("Wren on Poems")
  expect tab.texts(css(".theirs dd")) == ["60.00 ± 0.10", "Rounded from 59.995 to 60.005"]
  expect tab.texts(css(".result hgroup p")) == ["Table 4"]
}

test "spaces around a name don't get a result entered twice" {
  (pasted, metric) = each(
    ("M,RTE\nOurs,71.2", "accuracy "),
    ("M,RTE\nOurs,71.2", "\u{a0}Accuracy"),
    ("M, RTE \n Ours\u{a0},71.2", "accuracy"),
  )
  tab = open_study(rte_study(""), "/?screen=results")
  paste_table(tab, pasted)
  tab.type("What it measures", metric)
  tab.click("Add these results")
  expect tab.texts(css("dialog .alert")) == ["There are no new results in that table."]
  tab.click("Cancel")
  expect tab.count(css("tbody a")) == 1
}
