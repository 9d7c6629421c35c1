import test_tabs { BrowserTab, css, open_tab }
import ../page_helpers { add_runs, open_study }
import ../rules/conclusion { Basis }
import ../rules/helpers { against, field_study, judged_study, lead_study }

with test_tabs

fn use_means_alone(tab: BrowserTab, number: Int) {
  tab.click("Edit claim {number}")
  tab.click("Means alone")
  tab.click("Save claim")
}

test "each comparison is given in the paper's numbers and in hers" {
  tab = open_tab("/?screen=claims")
  expect tab.texts(css(".numbers mark")) == [
    "91.40 vs 90.10", "84.7 vs 83.2", "78.0 vs 76.5", "91.40 vs 91", "78.0 vs 75.9", "12 vs 12",
    "88.20 vs 90.10",
  ]
  expect tab.texts(css(".numbers .measured")) == [
    "91.400 vs 90.120 (+1.280)", "84.61 vs 83.21 (+1.40)", "77.22 vs 76.50 (+0.72)",
    "91.400 vs 91 (+0.400)", "77.22 vs 76.96 (+0.26)", "13.7 vs 12.1 (+1.6)", "not run vs 90.120",
  ]
  expect tab.texts(css(".interval")) == [
    "1.100 to 1.460", "1.02 to 1.79", "0.45 to 0.99", "0.268 to 0.532", "-0.19 to 0.71",
    "-14.4 to 17.6",
  ]
  expect tab.texts(css(".outcome"))
    == ["Holds", "Holds so far", "Holds", "Holds", "Fails so far", "Unclear so far", "No runs yet"]
  expect tab.texts(css(".sentence"))[4]
    == "Tern on Patents (accuracy) is at least 2 higher than Ungated Tern on Patents (accuracy)"

  expect tab.texts(css(".caution")) == ["30 runs each are unlikely to settle it."]

  // By the means, only the latencies are a close call. No other interval has a threshold in it.
  for number in 1..=5 { use_means_alone(tab, number) }
  expect tab.has_text(css(".caution"), "A close call")
  expect tab.count(css(".caution")) == 1 and tab.count(css("article:nth-child(4) .caution")) == 1
}

test "a close call is pointed out, and so is a comparison that the paper's numbers don't bear out" {
  tab = open_tab("/?result=3")
  add_runs(tab, "80.5")
  tab.click("Edit this result")
  tab.type("Printed number", "83.2")
  tab.click("Save result")
  tab.click("Claims")
  use_means_alone(tab, 1)
  expect tab.texts(css("article:first-child .caution")) == [
    "A close call: within its interval, it could go either way.",
    "It doesn't hold in the paper's own numbers.",
  ]
}

test "a lead that's inside the noise is inconclusive, wherever its status appears" {
  tab = open_study(lead_study(), "/?screen=claims")
  expect tab.texts(css(".outcome")) == ["Unclear"] and tab.count(css(".caution")) == 0
  expect tab.texts(css(".interval")) == ["-1.27 to 3.27"]
  expect tab.texts(css(".reason")) == ["Its comparison is unclear in the runs."]
  expect tab.texts(css(".stamp[data-state=inconclusive]")) == ["Inconclusive", "Inconclusive"]
  for screen in ["Queue", "Report"] {
    tab.click(screen)
    expect tab.texts(css(".stamp[data-state=inconclusive]")) == ["Inconclusive"]
    expect tab.texts(css(".scoreboard [data-state=inconclusive]")) == ["1"]
    expect tab.is_visible("1 claim: 0 supported, 0 not supported, 1 inconclusive, 0 open.")
  }
}

test "by the means alone, the same lead is supported, and a close call" {
  tab = open_study(lead_study(basis: :means), "/?screen=claims")
  expect tab.texts(css("article .stamp")) == ["Supported"]
  expect tab.texts(css(".interval")) == ["-1.27 to 3.27"]
  expect tab.texts(css(".caution"))
    == ["A close call: within its interval, it could go either way."]
  expect tab.texts(css(".reason")) == ["Its comparison holds in the runs. It's a close call."]
}

test "runs that overlap aren't a close call if their interval is clear" {
  study = lead_study(ours: "71 72 73 ".repeat(3), base: "70 71 72 ".repeat(3), basis: :means)
  tab = open_study(study, "/?screen=claims")
  expect tab.texts(css(".interval")) == ["0.13 to 1.87"] and tab.count(css(".caution")) == 0
}

test "a single run has no interval, and so is never a close call" {
  (basis, status) = each((Basis.noise, "Inconclusive"), (Basis.means, "Supported"))
  tab = open_study(lead_study(ours: "72", basis: basis), "/?screen=claims")
  expect tab.texts(css("article .stamp")) == [status] and tab.count(css(".interval")) == 0
  expect tab.texts(css(".caution")) == ["It rests on a single run, whose spread isn't known."]
}

test "a new run reopens an inconclusive claim, and a verdict closes it again" {
  tab = open_study(lead_study(), "/?result=1")
  add_runs(tab, "72")
  expect tab.has_text(css(".toasts"), "Claim 1 is open again.")
  tab.click("Claims")
  expect tab.texts(css(".outcome")) == ["Unclear so far"]
  tab.click("Queue")
  tab.click("Matches")
  expect tab.has_text(css(".toasts"), "Claim 1 is inconclusive.")
}

test "a claim lists what fails, then what's unclear, and its form keeps the order entered" {
  tab = open_study(field_study([3, 4, 2]), "/?screen=claims")
  expect tab.texts(css("article .stamp")) == ["Inconclusive"]
  expect tab.texts(css(".sentence a:last-child")) == ["B", "Base", "A"]
  expect tab.texts(css(".outcome")) == ["Unclear", "Unclear", "Holds"]
  expect tab.texts(css(".interval")) == ["-0.27 to 4.27", "-1.27 to 3.27", "2.73 to 7.27"]
  expect tab.texts(css(".reason")) == ["2 of 3 comparisons are unclear in the runs."]

  tab.click("Edit claim 1")
  expect tab.value("Compared with 1") == "3"
  tab.click("A single comparison")
  tab.type("Result 4", "Ours")
  tab.type("Compared with 4", "C")
  tab.click("Save claim")
  expect tab.texts(css("article .stamp")) == ["Not supported"]
  expect tab.texts(css(".outcome")) == ["Fails", "Unclear", "Unclear", "Holds"]
  expect tab.texts(css(".interval"))[0] == "-7.27 to -2.73"
  expect tab.attribute(css("li:first-child .sentence a:last-child"), "href") == "?result=5"
  expect tab.texts(css(".reason")) == ["1 of 4 comparisons fails in the runs. 2 are unclear."]
}

test "with 48 results under a claim, its words and status show without scrolling" {
  set_time_limit(120s)
  names = List.filled_by(48, i => "M{i}")
  var study = judged_study(names.map(name => (name[..], "70 71 72")))
  study.save_conclusion(none, against(List.filled_by(47, i => i + 2)))
  tab = open_study(study, "/?screen=claims")
  tab.resize(1366, 850)
  expect tab.count(css(".source")) == 48
  for part in ["article h3", "article .stamp"] {
    box = tab.bounding_box(css(part))
    expect box.y > 0.0 and box.y + box.height < 850.0
  }
}
