import test_tabs { css, open_tab, role, wait }
import ../page_helpers { add_runs, choose_in_menu, heading, open_study, runs_shown, statuses }
import ../rules/experiment { Label }
import ../rules/helpers { evidence_of }
import ../rules/study { Study }

with test_tabs

test "adding runs reopens the verdict and every claim that rests on it, and no other" {
  tab = open_tab("/")
  tab.click("Matches")
  tab.click("Differs")
  tab.click("Tern on Reviews (accuracy)")
  add_runs(tab, "89.0 88.90")
  expect statuses(tab)[..3] == ["Open", "Open", "Not supported"]
  expect tab.has_text(css(".toasts"), "Claim 1 is open again. Claim 2 is open again.")
  expect tab.has_text(css(".withdrawn"), "You said “matches” on 5 runs.")
  expect tab.texts(css(".runs li"))[4..] == ["91.46", "89.0", "88.90"]
  expect tab.texts(css(".hers .big")) == ["90.700 (-0.700)"]

  // 90.7 is above full tuning's 90.12 and below 91, but the runs are now too spread to be sure.
  tab.click("Matches")
  expect statuses(tab)[..2] == ["Inconclusive", "Inconclusive"]
  expect tab.texts(css(".tile .reason"))[0].contains("1 of 3 comparisons is unclear in the runs.")
}

test "all of a long list is added, and is still there after a reload" {
  typed = List.filled_by(40, i => "88.{i}0")
  tab = open_tab("/?result=8")
  add_runs(tab, typed.join(" "))
  tab.reload()
  expect tab.texts(css(".runs li")) == typed
}

test "a list with a mistake adds nothing, and stays to be mended" {
  tab = open_tab("/")
  add_runs(tab, "84.5 8a.6")
  expect tab.has_text(role(:alert), "“8a.6” isn't a number.")
  expect tab.count(css(".runs li")) == 5 and tab.value("New runs") == "84.5 8a.6"
}

test "runs that are typed but not added hold up the verdict, and stay with their result" {
  tab = open_tab("/")
  tab.type("New runs", "84.5")
  expect tab.is_disabled("Matches") and tab.is_disabled("Needs more runs")
  tab.click("Skip for now")
  expect tab.value("New runs") == "" and not tab.is_disabled("Matches")
  tab.click("Tern on Tickets (accuracy)")
  expect tab.value("New runs") == "84.5"
}

test "runs added in one tab reopen the claim in another, and both tabs' work is kept" {
  (first, second) = (open_tab("/"), open_tab("/?result=1"))
  first.click("Matches")
  add_runs(second, "91.4")
  first.click("Differs")
  wait(1s)
  expect statuses(first)[..3] == ["Open", "Open", "Not supported"]
  expect statuses(second) == statuses(first)
}

test "a note is saved with its result, and leaves the verdict alone" {
  note = "Seeds 1 to 5, on one GPU. The paper gives no learning rate, so this uses the default."
  tab = open_tab("/?result=1")
  tab.type("Note for the report", note)
  tab.reload()
  expect heading(tab) == "Tern on Reviews" and statuses(tab)[1] == "Supported"
  expect tab.value("Note for the report") == note
  tab.click("Back to the queue")
  expect tab.value("Note for the report") == ""
}

test "a single run is shown as she typed it, with no spread" {
  tab = open_tab("/?result=8")
  expect tab.texts(css(".hers dd")) == ["None yet"]
  add_runs(tab, "87.5")
  expect tab.texts(css(".hers dd")) == ["87.5 (-0.700)"]
}

test "a long run is rounded in the queue, and keeps every digit elsewhere" {
  long = "64.58718266269796"
  var study = Study()
  study.add_experiment(Label { method: "Ours" }, evidence_of("64.3", long))
  tab = open_study(study, "/")
  expect tab.texts(css(".hers dd")) == ["64.587 (+0.29)"]
  add_runs(tab, "63.8")
  expect runs_shown(tab) == "64.587 63.8"
  expect tab.texts(css(".hers dd"))[1] == "Runs from 63.8 to 64.587, SD 0.56"
  for place in [".runs", ".hers"] {
    tab.hover(css("{place} [data-tip]"))
    wait(1s)
    expect tab.texts(role(:tooltip)) == [long]
  }

  choose_in_menu(tab, "Save to a file")
  expect tab.downloads()[0].text().contains("[\"{long}\",\"63.8\"]")
  tab.click("Edit this result")
  expect tab.value("Measured runs") == "{long}, 63.8"
}
