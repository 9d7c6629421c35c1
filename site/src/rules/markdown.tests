import ./conclusion { Comparison, Conclusion }
import ./example { example_study }
import ./experiment { Label }
import ./helpers { answer, evidence_of, unfinished_study }

test "a whole report" {
  var study = Study()
  study.paper.title = "Shortcuts"
  study.paper.rerun_by = "Ada"
  star = study.add_experiment(Label { method: "A*", dataset: "Mazes" }, evidence_of("9.50", "8 10"))
  greedy = study.add_experiment(Label { method: "Greedy" }, evidence_of("7.0 ± 0.10", "8.5"))
  study.add_experiment(Label { method: "P|Q" }, evidence_of("1e3", ""))
  answer(edit study, greedy, :needs_runs(4))
  study.set_note(star, "Slow.\nVery slow.")
  comparison = Comparison { left: star, relation: :higher, right: :experiment(greedy) }
  study.save_conclusion(none, Conclusion { statement: "Search wins.", comparisons: [comparison] })

  expect markdown_of(study) == """
    # Did it reproduce? Shortcuts

    Rerun by Ada

    1 claim: 0 supported, 0 not supported, 0 inconclusive, 1 open.

    ## Claim 1: Search wins.

    **Open.** Waiting for 1 verdict and runs of 1 result.

    How it's decided: Means alone.

    - **Holds so far:** A\\* on Mazes is higher than Greedy.
      Printed 9.50 vs 7.0. Measured 9.000 vs 8.50 (+0.500).
      It rests on a single run, whose spread isn't known.

    ## Reruns still needed

    - **Greedy:** needs 4 more runs, with 1 done. Holds up claim 1.
    - **P\\|Q:** not run yet. No claim rests on it.

    ## Verdicts still needed

    - **A\\* on Mazes:** has 2 runs and no verdict. Holds up claim 1.

    ## Every result

    | Method | Dataset | Metric | Printed | Mean | SD | Runs | Verdict |
    |-|-|-|-:|-:|-:|-:|-|
    | A\\* | Mazes |  | 9.50 | 9.000 | 1.414 | 2 | To judge |
    | Greedy |  |  | 7.0 ± 0.10 | 8.50 | – | 1 | Needs more runs |
    | P\\|Q |  |  | 1e3 | – | – | 0 | Not run yet |

    ## Notes

    - **A\\* on Mazes:** Slow. Very slow.

    {how_it_was_decided.join("\n\n")}

    """
}

test "every claim is in the report, with its own status and each of its comparisons" {
  var study = example_study()
  for id in [3, 7] { answer(edit study, id, :matches) }

  (claims, _) = markdown_of(study).cut_text("## Reruns")
  outline = claims.lines().filter_map(line => {
    if line.starts_with("## ") { return line.cut(':').0 }
    line.split_text("**").list().get(1)
  })

  expect outline.join(" ")
    == [
      "## Claim 1 Supported. Holds: Holds: Holds:",
      "## Claim 2 Supported. Holds:",
      "## Claim 3 Not supported. Fails:",
      "## Claim 4 Open. Unclear so far:",
      "## Claim 5 Open. No runs yet:",
    ].join(" ")
}

test "results that couldn't be run are given in the order entered, with their notes as reasons" {
  var study = unfinished_study()
  for id in [4, 3] { answer(edit study, id, :cant_run) }
  study.set_note(1, "Slow.")
  study.set_note(3, " Needs 64 GPUs\nof 80*GB\n")
  study.set_note(4, each("", " \n"))
  expect markdown_of(study).contains("""
    ## Reruns still needed

    None.

    ## Couldn't be run

    - **Huge:** printed 80.10. Needs 64 GPUs of 80\\*GB
    - **Tiny:** printed 60.0, with 1 run. No reason given.

    ## Every result

    | Method | Dataset | Metric | Printed | Mean | SD | Runs | Verdict |
    |-|-|-|-:|-:|-:|-:|-|
    | Ours |  |  | 72.0 | 72.00 | 1.00 | 3 | Matches |
    | Base |  |  | 67.0 | 67.00 | 1.00 | 3 | Matches |
    | Huge |  |  | 80.10 | – | – | 0 | Can't run |
    | Tiny |  |  | 60.0 | 59.50 | – | 1 | Can't run |

    ## Notes

    - **Ours:** Slow.

    {how_it_was_decided[0]}
    """)
}
