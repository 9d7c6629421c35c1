import test_tabs { css, open_tab }
import ./page_helpers { add_runs, begin_claim, heading, paste_table, pick, statuses }

with test_tabs

test "a whole study, from the paper's table to the report" {
  set_time_limit(120s)
  tab = open_tab("/")
  tab.click("Start your own study")
  tab.click("Start")
  paste_table(tab, "Method,News,Law\nOurs,91.0,80.50\nBase,90.0,79.00")
  tab.click("Add these results")

  tab.click("Add the claims")
  begin_claim(tab, "Ours wins on both.")
  tab.click("One method beats others")
  pick(tab, "Beats", ["Base"])
  tab.click("On each of: all")
  tab.click("Means alone")
  tab.click("Save claim")

  // On Law, both means are 79.1, and a tie isn't a win.
  tab.click("Queue")
  for runs in ["91.1 90.9", "79.0 79.2", "90.2 89.9", "78.9 79.1 79.3"] {
    expect statuses(tab) == ["Open"]
    add_runs(tab, runs)
    tab.click("Matches")
  }

  expect heading(tab) == "The queue is clear" and statuses(tab) == ["Not supported"]
  tab.click("Read the report")
  expect tab.texts(css(".numbers mark")) == ["80.50 vs 79.00", "91.0 vs 90.0"]
  expect tab.texts(css(".numbers .measured"))
    == ["79.100 vs 79.100 (0.000)", "91.00 vs 90.05 (+0.95)"]
  expect tab.texts(css(".outcome")) == ["Fails", "Holds"] and tab.is_visible("None.")
  expect tab.texts(css(".reason")) == ["1 of 2 comparisons fails in the runs. 2 are close calls."]
}

test "every screen fits a phone, and a verdict brings the next heading into view" {
  set_time_limit(120s)
  tab = open_tab("/")
  tab.resize(360, 640)
  tab.click("Matches")
  expect tab.bounding_box(css("h1")).y > 50.0
  for name in ["Results", "Claims", "Report", "Queue"] {
    tab.click(name)
    expect not tab.overflows_horizontally(css("html"))
  }
}

test "random use breaks nothing" {
  set_time_limit(180s)
  tab = open_tab(each("/", "/?screen=results", "/?screen=claims"))
  tab.run_random_steps(40)
}
