import test_tabs { BrowserTab, css, open_tab }
import ../page_helpers { add_runs, heading, open_study, statuses, turn_to }
import ../rules/helpers { field_study, lead_study }

with test_tabs

test "a result is shown with its rounding range and her runs' spread" {
  tab = open_tab("/")
  expect heading(tab) == "Tern on Tickets"
  expect tab.texts(css(".theirs dd")) == ["84.7 ± 0.3", "Rounded from 84.65 to 84.75"]
  expect tab.texts(css(".hers dd")) == ["84.61 (-0.09)", "Runs from 84.31 to 84.92, SD 0.24"]
  expect tab.has_text(css(".reading"), "your runs' spread reaches it")
  expect tab.texts(css(".rail a small"))[..4]
    == ["accuracy · 84.7 ± 0.3", "accuracy · 75.9", "latency in ms · 12", "accuracy · 88.20"]
}

fn percent(tab: BrowserTab, selector: Str, attribute: Str) -> Text {
  text = tab.attribute(css(selector), attribute) else panic("the attribute is missing")
  (text.replace("%", "").to_float() else panic("it isn't a number")).to_fixed(2)
}

// The axis goes from 84.2 at 8% to 85.0 at 92%, so each 0.1 is 10.5%.
test "the number line draws each number in its place" {
  tab = open_tab("/")
  expect tab.texts(css(".axis-label")) == ["84.2", "84.4", "84.6", "84.8", "85.0"]
  expect (percent(tab, ".rounding", "x"), percent(tab, ".rounding", "width")) == ("55.25", "10.50")
  expect (percent(tab, ".error-bar", "x"), percent(tab, ".error-bar", "width"))
    == ("29.00", "63.00")
  expect (percent(tab, ".spread", "x"), percent(tab, ".spread", "width")) == ("19.55", "64.05")
  expect percent(tab, "line.printed", "x1") == "60.50"
  expect percent(tab, "line.mean", "x1") == "51.47"
  expect percent(tab, "figure circle:nth-of-type(2)", "cx") == "83.60"
  expect tab.count(css("figure circle")) == 5
}

test "each verdict brings the next result, and is still there after a reload" {
  tab = open_tab("/")
  tab.click("Matches")
  expect heading(tab) == "Ungated Tern on Patents"
  expect tab.texts(css("nav .count")) == ["3"]
  tab.click("Differs")
  tab.click("Matches")
  expect tab.is_disabled("Matches") and tab.is_disabled("Differs")
  tab.click("Needs more runs")
  tab.reload()
  expect heading(tab) == "The queue is clear"
  expect tab.texts(css(".rail h2")) == ["Needs more runs · 2", "Differs · 2", "Matches · 6"]
}

test "a skipped result comes round again" {
  tab = open_tab("/")
  tab.click("Skip for now")
  tab.click("Differs")
  expect heading(tab) == "Full tuning on one CPU"
  tab.click("Skip for now")
  tab.click("Skip for now")
  expect heading(tab) == "Tern on Tickets"
}

test "a double click judges just one result" {
  tab = open_tab("/")
  tab.double_click("Matches")
  expect heading(tab) == "Ungated Tern on Patents"
}

test "she can go back to a result and change her mind" {
  tab = open_tab("/")
  tab.click("Tern on Reviews (accuracy)")
  expect tab.texts(css(".theirs dd")) == ["91.40", "Rounded from 91.395 to 91.405"]
  tab.click("Differs")
  expect tab.is_visible("Differs · 2") and heading(tab) == "Tern on Tickets"
}

test "more runs can't be asked for without saying how many" {
  tab = open_tab("/")
  tab.type("How many more", each("", "0", "1000", "2.5"))
  expect tab.is_disabled("Needs more runs")
}

// The reruns that she asked for, and then those that are suggested.
fn reruns_in_report(tab: BrowserTab) -> List<Text> {
  tab.click("Report")
  tab.texts(css(".reruns li, .suggested li"))
}

test "following the suggestions settles a claim" {
  tab = open_study(lead_study(), "/?result=1")
  expect tab.texts(css(".suggestion"))
    == ["Suggested: 6 more runs, for claim 1. That's an estimate."]
  expect tab.value("How many more") == "6" and tab.texts(css(".rail h2")) == ["Matches · 2"]
  tab.click("Needs more runs")
  expect statuses(tab) == ["Open"]
  expect reruns_in_report(tab) == [
    "Ours: needs 6 more runs, with 3 done. Holds up claim 1.",
    "Ours: 6 more runs, for claim 1.",
    "Base: 6 more runs, for claim 1.",
  ]

  turn_to(tab, "Ours")
  add_runs(tab, "71 72 73 71 72 73")
  expect tab.count(css(".suggestion")) == 0 and tab.value("How many more") == "3"
  expect reruns_in_report(tab) == ["Base: 5 more runs, for claim 1."]

  turn_to(tab, "Base")
  add_runs(tab, "70 71 72 70 71 72")
  expect reruns_in_report(tab).is_empty() and tab.is_visible("None.")
  expect tab.texts(css(".outcome, .interval")) == ["Holds so far", "0.13 to 1.87"]
  tab.click("Queue")
  tab.click("Matches")
  tab.click("Matches")
  expect statuses(tab) == ["Supported"]
}

test "the count starts at each result's own suggestion, and what she types overrides it" {
  tab = open_study(field_study([3, 4, 2]), "/?result=1")
  tab.type("How many more", "9")
  tab.type("Note for the report", "Slow.")
  expect tab.value("How many more") == "9"
  for (method, count) in [("Base", "6"), ("B", "1"), ("A", "9"), ("Ours", "6")] {
    tab.click(css(".rail a[aria-label={method}]"))
    expect tab.value("How many more") == count
  }

  tab.type("How many more", "4")
  tab.click("Needs more runs")
  turn_to(tab, "B")
  tab.press("n")
  expect reruns_in_report(tab)[..2] == [
    "Ours: needs 4 more runs, with 3 done. Holds up claim 1.",
    "B: needs 1 more run, with 3 done. Holds up claim 1.",
  ]
}

test "the count starts again when new runs change the suggestion" {
  tab = open_study(lead_study(ours: "72"), "/?result=1")
  expect tab.value("How many more") == "2"
  tab.type("How many more", "9")
  add_runs(tab, "71 73")
  expect tab.value("How many more") == "6"
}
