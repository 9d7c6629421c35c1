import test_tabs { css, open_tab }
import ../page_helpers { open_study, statuses }
import ../rules/experiment { Verdict }
import ../rules/helpers { answer, lead_study }

with test_tabs

test "each claim says what it's waiting for" {
  tab = open_tab("/")
  expect statuses(tab) == ["Open", "Supported", "Open", "Open", "Open"]
  expect tab.texts(css(".resting .top small")) == ["Claim 1 rests on this"]
  expect tab.texts(css(".tile .reason")) == [
    "Waiting for 1 verdict.",
    "Its comparison holds in the runs.",
    "Waiting for 1 verdict.",
    "Waiting for 1 verdict and runs of 1 result.",
    "Waiting for runs of 1 result.",
  ]
}

test "verdicts are carried up to the claims" {
  tab = open_tab("/")
  tab.click("Matches")
  expect tab.has_text(css(".toasts"), "Claim 1 is supported.")
  tab.click("Differs")
  expect tab.has_text(css(".toasts"), "Claim 3 is not supported.")
  tab.click("Matches")
  expect statuses(tab) == ["Supported", "Supported", "Not supported", "Open", "Open"]
  reasons = tab.texts(css(".tile .reason"))
  expect reasons[0] == "All 3 comparisons hold in the runs. 1 result differs from the paper."
  expect reasons[2] == "Its comparison fails in the runs. 2 results differ from the paper."
}

test "asking for more runs keeps a claim open" {
  tab = open_tab("/")
  tab.click("Needs more runs")
  expect statuses(tab)[0] == "Open"
  expect tab.is_visible("Tern on Tickets (accuracy): Needs more runs")
}

test "a claim stays open on a result that can't be run, and isn't waiting for it" {
  (base, verdict, reason) = each(
    ("66 67 68", some(Verdict.matches), "It rests on 1 result that can't be run."),
    ("66 67 68", some(Verdict.cant_run), "It rests on 2 results that can't be run."),
    ("", some(Verdict.cant_run), "It rests on 2 results that can't be run."),
    ("", none, "Waiting for runs of 1 result. It rests on 1 result that can't be run."),
  )
  var study = lead_study(base: base)
  answer(edit study, 1, :cant_run)
  if verdict is some(given) { answer(edit study, 2, given) }
  tab = open_study(study, "/")
  expect statuses(tab) == ["Open"] and tab.texts(css(".tile .reason")) == [reason]
  expect tab.is_visible("Ours: Can't run")
}
