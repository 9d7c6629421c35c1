import test_tabs { BrowserTab, css, open_tab, wait }
import ../page_helpers { begin_claim, open_study }
import ../rules/experiment { Label }
import ../rules/helpers { against, answer, evidence_of, judged_study, lead_study }
import ../rules/study { Study }

with test_tabs

test "a new claim is decided by the verdicts that are already in" {
  tab = open_tab("/?screen=claims")
  begin_claim(tab, "Tern gets about 78 on Patents.")
  tab.click("A single comparison")
  tab.type("Result 1", "Tern on Patents (accuracy)")
  tab.type("Relation 1", "is within … of")
  tab.type("Margin 1", "0.50")
  tab.type("Compared with 1", "A fixed number")
  tab.type("Number 1", "78")
  tab.click("Save claim")
  expect tab.texts(css(".sentence")).last() == "Tern on Patents (accuracy) is within 0.50 of 78"
  expect tab.texts(css("article .stamp")).last() == "Not supported"
}

test "a claim that's half filled in says what it lacks" {
  tab = open_tab("/?screen=claims")
  tab.click("Add a claim")
  tab.click("Save claim")
  expect tab.is_visible("Write down what the paper claims.")
  tab.type("What the paper claims", "It wins.")
  tab.click("Save claim")
  expect tab.is_visible("Add at least one comparison.")
  tab.click("A single comparison")
  tab.type("Result 1", "Tern on Patents (accuracy)")
  tab.click("Save claim")
  expect tab.is_visible("Comparison 1 needs something to compare with.")
  tab.type("Compared with 1", "Tern on Patents (accuracy)")
  tab.click("Save claim")
  expect tab.is_visible("Comparison 1 compares a result with itself.")
}

test "an edit counts once it's saved, and not if it's canceled" {
  tab = open_tab("/?screen=claims")
  for (button, status) in [("Cancel", "Open"), ("Save claim", "Supported")] {
    tab.click("Edit claim 1")
    tab.click("Remove comparison 2")
    tab.click(button)
    expect tab.texts(css("article .stamp"))[0] == status
  }
}

test "a claim can be deleted" {
  tab = open_tab("/?screen=claims")
  tab.click("Edit claim 1")
  tab.click("Delete")
  expect tab.texts(css("article h3"))[0] == "Tern passes 91% accuracy on Reviews."
}

test "a form that was left open can't drop a comparison that another tab has added" {
  (first, second) = (open_tab("/?screen=claims"), open_tab("/?screen=claims"))
  first.click("Edit claim 2")
  first.type("What the paper claims", "Tern does well.")

  second.click("Edit claim 2")
  second.click("A single comparison")
  second.type("Result 2", "Tern on Patents (accuracy)")
  second.type("Compared with 2", "Tern on Reviews (accuracy)")
  second.click("Save claim")
  wait(1s)

  first.click("Save claim")
  wait(1s)
  expect second.texts(css("article .stamp"))[1] == "Not supported"
  expect first.has_text(css(".toasts"), "changed in another tab")
}

test "a form that was left open can't delete a claim that another tab has rewritten" {
  (first, second) = (open_tab("/?screen=claims"), open_tab("/?screen=claims"))
  first.click("Edit claim 2")
  second.click("Edit claim 2")
  second.type("What the paper claims", "Tern does well.")
  second.click("Save claim")
  wait(1s)
  first.click("Delete")
  wait(1s)
  expect second.texts(css("article h3"))[1] == "Tern does well."
  expect first.has_text(css(".toasts"), "changed in another tab")
}

// Tries to claim that an error, whose one run was judged to differ, is lower than 5%.
fn claim_under_five_percent(printed: Str, run: Str) -> BrowserTab {
  var study = Study()
  evidence = evidence_of(printed, run)
  id = study.add_experiment(Label { method: "Ours", dataset: "RTE", metric: "error" }, evidence)
  answer(edit study, id, :differs)

  tab = open_study(study, "/?screen=claims")
  begin_claim(tab, "It seldom errs.")
  tab.click("A single comparison")
  tab.type("Result 1", "Ours on RTE (error)")
  tab.type("Relation 1", "is lower than")
  tab.type("Compared with 1", "A fixed number")
  tab.type("Number 1", "5%")
  tab.click("Means alone")
  tab.click("Save claim")
  tab
}

test "a fixed number can't have a % if its result is printed without one" {
  tab = claim_under_five_percent("0.045", "0.085")
  expect tab.texts(css("article .stamp")).is_empty()
  expect tab.texts(css("dialog .alert"))
    == ["Comparison 1 needs a number in the result's own units, since that's printed with no %."]
  tab.type("Number 1", "0.05")
  tab.click("Save claim")
  expect tab.texts(css("article .stamp")) == ["Not supported"]
}

test "a % is warned about once the printed number is corrected to have none" {
  warning = "The fixed number has a % and the printed result doesn't."
  tab = claim_under_five_percent("4.5%", "4.4")
  expect tab.texts(css("article .stamp")) == ["Supported"]
  expect not tab.has_text(css("article"), warning)

  tab.click("Results")
  tab.click("Edit Ours on RTE (error)")
  tab.type("Printed number", "0.045")
  tab.click("Save result")
  tab.reload()
  for screen in ["Claims", "Report"] {
    tab.click(screen)
    expect tab.texts(css("article .stamp")) == ["Open"] and tab.has_text(css("article"), warning)
  }

  tab.click("Download Markdown")
  expect tab.downloads()[0].text().contains("Measured 4.4000 vs 5% (-0.6000).\n  {warning}")
}

test "a % after the ± counts as the result's own" {
  tab = claim_under_five_percent("0.045 ± 5%", "0.085")
  expect tab.texts(css("article .stamp")) == ["Supported"]
  expect not tab.has_text(css("article"), "The fixed number has a %")
}

test "a new claim allows for noise, even after one that doesn't" {
  tab = open_study(lead_study(basis: :means), "/?screen=claims")
  tab.click("Edit claim 1")
  expect tab.is_checked("Means alone") and not tab.is_checked("Allow for noise")
  tab.click("Cancel")
  tab.click("Add a claim")
  expect tab.is_checked("Allow for noise")
  tab.type("What the paper claims", "Ours wins.")
  tab.click("A single comparison")
  tab.type("Result 1", "Ours")
  tab.type("Compared with 1", "Base")
  tab.click("Save claim")
  tab.click("Report")
  expect tab.texts(css(".stamp")) == ["Supported", "Inconclusive"]
  expect tab.texts(css("article .eyebrow"))
    == ["Claim 1 · Means alone", "Claim 2 · Allow for noise"]
  expect tab.has_text(css(".paper footer"), "Allow for noise: a comparison holds if")
  expect tab.has_text(css(".paper footer"), "Means alone: a claim is supported if")
}

test "a double click removes just one comparison" {
  var study =
    judged_study([("Ours", "59 60 61"), ("A", "49 50 51"), ("B", "69 70 71"), ("C", "79 80 81")])
  study.save_conclusion(none, against([2, 3, 4]))
  tab = open_study(study, "/?screen=claims")
  expect tab.texts(css(".reason")) == ["2 of 3 comparisons fail in the runs."]
  tab.click("Edit claim 1")
  tab.double_click("Remove comparison 1")
  tab.click("Save claim")
  expect tab.texts(css(".sentence")) == ["Ours is higher than B", "Ours is higher than C"]
  expect tab.texts(css(".reason")) == ["2 of 2 comparisons fail in the runs."]
}
