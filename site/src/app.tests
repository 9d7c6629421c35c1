import test_tabs { css, open_tab }
import ./page_helpers {
  add_runs, begin_claim, heading, paste_log, paste_table, pick, start_study, statuses,
}
import ./rules/report { about_suggestions }

with test_tabs

test "a whole study, from the paper's table to the report" {
  set_time_limit(120s)
  tab = open_tab("/")
  start_study(tab)
  paste_table(tab, "Method,News,Law\nOurs,91.0,80.50\nBase,90.0,79.00")
  tab.click("Add these results")

  tab.click("Add the claims")
  begin_claim(tab, "Ours wins on both.")
  tab.click("One method beats others")
  pick(tab, "Beats", ["Base"])
  tab.click("On each of: all")
  tab.click("Means alone")
  tab.click("Save claim")

  // On Law, both means are 79.1, and a tie isn't a win.
  tab.click("Queue")
  for runs in ["91.1 90.9", "79.0 79.2", "90.2 89.9", "78.9 79.1 79.3"] {
    expect statuses(tab) == ["Open"]
    add_runs(tab, runs)
    tab.click("Matches")
  }

  expect heading(tab) == "The queue is clear" and statuses(tab) == ["Not supported"]
  tab.click("Read the report")
  expect tab.texts(css(".numbers mark")) == ["80.50 vs 79.00", "91.0 vs 90.0"]
  expect tab.texts(css(".numbers .measured"))
    == ["79.100 vs 79.100 (0.000)", "91.00 vs 90.05 (+0.95)"]
  expect tab.texts(css(".outcome")) == ["Fails", "Holds"] and tab.is_visible("None.")
  expect tab.texts(css(".reason")) == ["1 of 2 comparisons fails in the runs. 2 are close calls."]
}

test "README's example works as it's shown" {
  set_time_limit(120s)
  tab = open_tab("/")
  tab.click("Start your own study")
  tab.type("The paper's title", "Shortcuts")
  tab.click("Start")
  paste_table(tab, "Method,RTE\nOurs,72.0\nBase,67.0\nBig,70.0")
  tab.click("Add these results")

  tab.click("Results")
  paste_log(tab, """
    method,seed,value
    Ours,1,71
    Ours,2,72
    Ours,3,73
    Base,1,66
    Base,2,67
    Base,3,68
    Big,1,70
    Big,2,71
    Big,3,72
    """)
  tab.click("Add these runs")

  tab.click("Claims")
  begin_claim(tab, "Ours beats both baselines.")
  for button in ["One method beats others", "Beats: all", "On each of: all", "Save claim"] {
    tab.click(button)
  }

  tab.click("Queue")
  for (method, verdict) in [("Ours", "Matches"), ("Base", "Matches"), ("Big", "Differs")] {
    expect heading(tab) == "{method} on RTE"
    tab.click(verdict)
  }

  tab.click("Report")
  tab.click("Download Markdown")
  expect tab.downloads()[0].text().starts_with("""
    # Did it reproduce? Shortcuts

    1 claim: 0 supported, 0 not supported, 1 inconclusive, 0 open.

    ## Claim 1: Ours beats both baselines.

    **Inconclusive.** 1 of 2 comparisons is unclear in the runs. 1 result differs from the paper.

    How it's decided: Allow for noise.

    - **Unclear:** Ours on RTE is higher than Big on RTE.
      Printed 72.0 vs 70.0. Measured 72.00 vs 71.00 (+1.00).
      95% interval -1.27 to 3.27.
    - **Holds:** Ours on RTE is higher than Base on RTE.
      Printed 72.0 vs 67.0. Measured 72.00 vs 67.00 (+5.00).
      95% interval 2.73 to 7.27.

    ## Reruns still needed

    {about_suggestions}

    - **Ours on RTE:** 6 more runs, for claim 1.
    - **Big on RTE:** 6 more runs, for claim 1.
    """)
}

test "every screen fits a phone, and a verdict brings the next heading into view" {
  set_time_limit(120s)
  tab = open_tab("/")
  tab.resize(360, 640)
  tab.click("Matches")
  expect tab.bounding_box(css("h1")).y > 50.0
  for name in ["Results", "Claims", "Report", "Queue"] {
    tab.click(name)
    expect not tab.overflows_horizontally(css("html"))
  }
}

test "random use breaks nothing" {
  set_time_limit(180s)
  tab = open_tab(each("/", "/?screen=results", "/?screen=claims"))
  tab.run_random_steps(40)
}
