import ./conclusion { Comparison, Conclusion }
import ./experiment { Label }
import ./helpers { evidence_of }

test "a whole report" {
  var study = Study()
  study.paper.title = "Shortcuts"
  study.paper.rerun_by = "Ada"
  star = study.add_experiment(Label { method: "A*", dataset: "Mazes" }, evidence_of("9.50", "8 10"))
  greedy = study.add_experiment(Label { method: "Greedy" }, evidence_of("7.0 ± 0.10", "8.5"))
  study.add_experiment(Label { method: "P|Q" }, evidence_of("1e3", ""))
  study.judge(greedy, :needs_runs(4), evidence_of("7.0 ± 0.10", "8.5"))
  study.set_note(star, "Slow.\nVery slow.")
  comparison = Comparison { left: star, relation: :higher, right: :experiment(greedy) }
  study.save_conclusion(none, Conclusion { statement: "Search wins.", comparisons: [comparison] })

  expect markdown_of(study) == """
    # Did it reproduce? Shortcuts

    Rerun by Ada

    1 claim: 0 supported, 0 not supported, 1 open.

    ## Claim 1: Search wins.

    **Open.** Waiting for 1 verdict and runs of 1 result.

    - **Holds so far:** A\\* on Mazes is higher than Greedy.
      Printed 9.50 vs 7.0. Measured 9.000 vs 8.50 (+0.500).
      A close call: within the runs' spread, it could go either way.
      It rests on a single run, whose spread isn't known.

    ## Reruns still needed

    - **Greedy:** needs 4 more runs, with 1 done. Holds up claim 1.
    - **P\\|Q:** not run yet. No claim rests on it.

    ## Verdicts still needed

    - **A\\* on Mazes:** has 2 runs and no verdict. Holds up claim 1.

    ## Every result

    | Method | Dataset | Metric | Printed | Mean | SD | Runs | Verdict |
    |-|-|-|-:|-:|-:|-:|-|
    | A\\* | Mazes |  | 9.50 | 9.000 | 1.414 | 2 | To judge |
    | Greedy |  |  | 7.0 ± 0.10 | 8.50 | – | 1 | Needs more runs |
    | P\\|Q |  |  | 1e3 | – | – | 0 | Not run yet |

    ## Notes

    - **A\\* on Mazes:** Slow. Very slow.

    {how_it_was_decided}

    """
}
