import test_tabs { css, open_tab }
import ../page_helpers { add_runs, open_study, statuses }
import ../rules/conclusion { Basis }
import ../rules/experiment { Verdict }
import ../rules/helpers { against, answer, judged_study, lead_study }

with test_tabs

test "each claim says what it's waiting for" {
  tab = open_tab("/")
  expect statuses(tab) == ["Open", "Supported", "Open", "Open", "Open"]
  expect tab.texts(css(".resting .top small")) == ["Claim 1 rests on this"]
  expect tab.texts(css(".tile .reason")) == [
    "Waiting for 1 verdict.",
    "Its comparison holds in the runs.",
    "Waiting for 1 verdict.",
    "Waiting for 1 verdict and runs of 1 result.",
    "Waiting for runs of 1 result.",
  ]
}

test "verdicts are carried up to the claims" {
  tab = open_tab("/")
  tab.click("Matches")
  expect tab.has_text(css(".toasts"), "Claim 1 is supported.")
  tab.click("Differs")
  expect tab.has_text(css(".toasts"), "Claim 3 is not supported.")
  tab.click("Matches")
  expect statuses(tab) == ["Supported", "Supported", "Not supported", "Open", "Open"]
  reasons = tab.texts(css(".tile .reason"))
  expect reasons[0] == "All 3 comparisons hold in the runs. 1 result differs from the paper."
  expect reasons[2] == "Its comparison fails in the runs. 2 results differ from the paper."
}

test "asking for more runs keeps a claim open" {
  tab = open_tab("/")
  tab.click("Needs more runs")
  expect statuses(tab)[0] == "Open"
  expect tab.is_visible("Tern on Tickets (accuracy): Needs more runs")
}

test "a claim stays open on a result that can't be run, and isn't waiting for it" {
  (base, verdict, reason) = each(
    ("66 67 68", some(Verdict.matches), "It rests on 1 result that can't be run."),
    ("66 67 68", some(Verdict.cant_run), "It rests on 2 results that can't be run."),
    ("", some(Verdict.cant_run), "It rests on 2 results that can't be run."),
    ("", none, "Waiting for runs of 1 result. It rests on 1 result that can't be run."),
  )
  var study = lead_study(base: base)
  answer(edit study, 1, :cant_run)
  if verdict is some(given) { answer(edit study, 2, given) }
  tab = open_study(study, "/")
  expect statuses(tab) == ["Open"] and tab.texts(css(".tile .reason")) == [reason]
  expect tab.is_visible("Ours: Can't run")
}

test "a claim that will never close says that a comparison already fails, while that's judged" {
  var study = judged_study([("Ours", "59 60 61"), ("Base", "69 70 71"), ("Huge", "")])
  study.save_conclusion(none, against([2, 3]))
  answer(edit study, 3, :cant_run)
  reason = "It rests on 1 result that can't be run. 1 comparison already fails."
  tab = open_study(study, "/?result=2")
  expect statuses(tab) == ["Open"] and tab.texts(css(".tile .reason")) == [reason]
  tab.click("Report")
  tab.click("Download Markdown")
  expect tab.texts(css(".reason")) == [reason]
  expect tab.downloads()[0].text().contains("**Open.** {reason}\n")

  tab.visit("/?result=2")
  add_runs(tab, "70")
  expect tab.texts(css(".tile .reason"))
    == ["Waiting for 1 verdict. It rests on 1 result that can't be run."]
}

test "it counts just the comparisons that read Fails, and no other open claim counts them" {
  given_up = "It rests on 1 result that can't be run."
  (basis, verdict, reason) = each(
    (Basis.noise, Verdict.cant_run, "{given_up} 2 comparisons already fail."),
    (Basis.means, Verdict.cant_run, "{given_up} 3 comparisons already fail."),
    (Basis.noise, Verdict.needs_runs(1), Text("Waiting for runs of 1 result.")),
  )
  var study = judged_study([
    ("Ours", "59 60 61"),
    ("Base", "69 70 71"),
    ("Big", "79 80 81"),
    ("Close", "60 61 62"),
    ("Weak", "49 50 51"),
    ("Huge", "89 90 91"),
  ])
  study.save_conclusion(none, against([2, 3, 4, 5, 6], basis: basis))
  answer(edit study, 6, verdict)
  expect open_study(study, "/").texts(css(".tile .reason")) == [reason]
}
