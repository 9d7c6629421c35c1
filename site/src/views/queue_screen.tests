import test_tabs { BrowserTab, css, open_tab }
import ../page_helpers { heading }

with test_tabs

test "a result is shown with its rounding range and her runs' spread" {
  tab = open_tab("/")
  expect heading(tab) == "Tern on Tickets"
  expect tab.texts(css(".theirs dd")) == ["84.7 ± 0.3", "Rounded from 84.65 to 84.75"]
  expect tab.texts(css(".hers dd")) == ["84.61 (-0.09)", "Runs from 84.31 to 84.92, SD 0.24"]
  expect tab.has_text(css(".reading"), "your runs' spread reaches it")
  expect tab.texts(css(".rail a small"))[..4]
    == ["accuracy · 84.7 ± 0.3", "accuracy · 75.9", "latency in ms · 12", "accuracy · 88.20"]
}

fn percent(tab: BrowserTab, selector: Str, attribute: Str) -> Text {
  text = tab.attribute(css(selector), attribute) else panic("the attribute is missing")
  (text.replace("%", "").to_float() else panic("it isn't a number")).to_fixed(2)
}

// The axis goes from 84.2 at 8% to 85.0 at 92%, so each 0.1 is 10.5%.
test "the number line draws each number in its place" {
  tab = open_tab("/")
  expect tab.texts(css(".axis-label")) == ["84.2", "84.4", "84.6", "84.8", "85.0"]
  expect (percent(tab, ".rounding", "x"), percent(tab, ".rounding", "width")) == ("55.25", "10.50")
  expect (percent(tab, ".error-bar", "x"), percent(tab, ".error-bar", "width"))
    == ("29.00", "63.00")
  expect (percent(tab, ".spread", "x"), percent(tab, ".spread", "width")) == ("19.55", "64.05")
  expect percent(tab, "line.printed", "x1") == "60.50"
  expect percent(tab, "line.mean", "x1") == "51.47"
  expect percent(tab, "figure circle:nth-of-type(2)", "cx") == "83.60"
  expect tab.count(css("figure circle")) == 5
}

test "each verdict brings the next result, and is still there after a reload" {
  tab = open_tab("/")
  tab.click("Matches")
  expect heading(tab) == "Ungated Tern on Patents"
  expect tab.texts(css("nav .count")) == ["3"]
  tab.click("Differs")
  tab.click("Matches")
  expect tab.is_disabled("Matches") and tab.is_disabled("Differs")
  tab.click("Needs more runs")
  tab.reload()
  expect heading(tab) == "The queue is clear"
  expect tab.texts(css(".rail h2")) == ["Needs more runs · 2", "Differs · 2", "Matches · 6"]
}

test "a skipped result comes round again" {
  tab = open_tab("/")
  tab.click("Skip for now")
  tab.click("Differs")
  expect heading(tab) == "Full tuning on one CPU"
  tab.click("Skip for now")
  tab.click("Skip for now")
  expect heading(tab) == "Tern on Tickets"
}

test "a double click judges just one result" {
  tab = open_tab("/")
  tab.double_click("Matches")
  expect heading(tab) == "Ungated Tern on Patents"
}

test "she can go back to a result and change her mind" {
  tab = open_tab("/")
  tab.click("Tern on Reviews (accuracy)")
  expect tab.texts(css(".theirs dd")) == ["91.40", "Rounded from 91.395 to 91.405"]
  tab.click("Differs")
  expect tab.is_visible("Differs · 2") and heading(tab) == "Tern on Tickets"
}

test "more runs can't be asked for without saying how many" {
  tab = open_tab("/")
  tab.type("How many more", each("", "0", "1000", "2.5"))
  expect tab.is_disabled("Needs more runs")
}
