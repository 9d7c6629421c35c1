import test_tabs { css, open_tab }
import ../page_helpers { statuses }

with test_tabs

test "each claim says what it's waiting for" {
  tab = open_tab("/")
  expect statuses(tab) == ["Open", "Supported", "Open", "Open", "Open"]
  expect tab.texts(css(".resting .top small")) == ["Claim 1 rests on this"]
  expect tab.texts(css(".tile .reason")) == [
    "Waiting for 1 verdict.",
    "Its comparison holds in the runs.",
    "Waiting for 1 verdict.",
    "Waiting for 1 verdict and runs of 1 result.",
    "Waiting for runs of 1 result.",
  ]
}

test "verdicts are carried up to the claims" {
  tab = open_tab("/")
  tab.click("Matches")
  expect tab.has_text(css(".toasts"), "Claim 1 is supported.")
  tab.click("Differs")
  expect tab.has_text(css(".toasts"), "Claim 3 is not supported.")
  tab.click("Matches")
  expect statuses(tab) == ["Supported", "Supported", "Not supported", "Open", "Open"]
  reasons = tab.texts(css(".tile .reason"))
  expect reasons[0] == "All 3 comparisons hold in the runs. 1 result differs from the paper."
  expect reasons[2] == "Its comparison fails in the runs. 2 results differ from the paper."
}

test "asking for more runs keeps a claim open" {
  tab = open_tab("/")
  tab.click("Needs more runs")
  expect statuses(tab)[0] == "Open"
  expect tab.is_visible("Tern on Tickets (accuracy): Needs more runs")
}
