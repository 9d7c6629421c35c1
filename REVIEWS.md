# Reviews

## 2027-01-08, at e2559c9

Three bugs, none of which gives a claim the wrong status. Questions 1, 2 and 5 can give a misleading
Supported, and are worth the owner's time first.

### What was tried

The built page, in Chromium, with real keys, clicks and pastes.

- 625 generated claims, with 1,076 comparisons, beside a separate model in exact fractions. Every
  status, outcome, interval and suggested rerun agreed.
- Can't run with requests for runs, corrections, logs, Undo, files and a second tab. Keys in menus,
  forms and fields, and double clicks.
- About 75 odd tables, logs and lists of runs. Files that were edited, cut short or opened twice.
- Two tabs, full storage, a killed browser, the print layout, a phone's width and odd names in Markdown.
- 1,200 results with 1,160 comparisons (a verdict took under 1 s, and the report 4 s), and 20,000
  runs of one result (13 s to add them).

### Bugs, worst first

1. **A form that's left open erases another tab's runs.**
   - Input: open the page in two tabs. In the first, choose Study, New study, and press "Save the
     open study". In the second, add the runs 61.5 and 62.5 to a result. In the first, press Start.
   - Right: the form refuses, or says that the study has changed. README says "A form that's been
     left open can't erase another tab's work", and she saved first, as the form told her to.
   - Seen: the study is replaced with no further word, and the two runs are in neither the file nor
     the browser's copy. The second tab's Undo is disabled. The first tab's can bring them back, but
     only until it's reloaded or the second tab changes anything. "Open this study?" does the same.
2. **Undo can't bring back a note that was erased.**
   - Input: write the note "needs gpus" on a result, and look at the Report. Go back to that result,
     select the note and delete it. Go to the Report, and press Undo.
   - Right: the note comes back, since erasing it was the last thing that she did, on a later visit.
   - Seen: the page says "Undone.", and there's still no note. Redo doesn't give it either. It's lost
     whenever writing it was the last change before erasing it.
3. **Plain LaTeX spacing ends up in a method's name, or gets the table refused.**
   - Input: paste this table, which has a space before `[0.5ex]`.

         Method & RTE \\ [0.5ex]
         \hline
         Ours & 71.2 \\
         Base & 70.1 \\

   - Right: Ours and Base on RTE. README accepts plain LaTeX, where that's only a gap below the row.
   - Seen: the first result is previewed and saved as "[0.5ex] Ours". `\midrule[0.5pt]` likewise
     gives "[0.5pt] Ours". A table that ends with `\\ [1ex]` or `\bottomrule[1pt]` is refused, as in
     "The row for [1ex] doesn't have 2 cells, as the headings do."

### For the owner to decide

Each was seen, and follows the rules as they're written.

1. **Should mixing percentages and fractions get a warning?** An error is printed 4.5%, and its runs
   are 0.084, 0.085 and 0.086, which is 8.5%. Judged Differs, "is lower than 5%" is Supported with no
   warning. The queue's hint about percentages only comes when the two are about 100 times apart.
   Likewise a result of 76.3% is Supported as higher than one of 0.80, and than the fixed number 0.9.
2. **Should a log that has the same seed twice be questioned?** Take a `method,seed,value` log with
   71, 72 and 73 for Ours and 69, 70 and 71 for Base. "Ours is higher" is Inconclusive (−0.27 to
   4.27). With those six lines in the log twice, seeds and all, nothing is asked, each result gets 6
   runs, and it's Supported (0.85 to 3.15).
3. **Should a claim that has failed stay Open for good?** Ours is claimed to beat Base and Huge. It
   Fails against Base, with both judged, and Huge can't be run. The report counts "0 not supported",
   though no run of Huge could save the claim. This is part of README's open question.
4. **Should reruns be suggested for a claim that they'd leave Inconclusive?** Ours (71 72 73) is
   claimed to beat Base (70.9 71.9 72.9) and B (69 70 71). The report says that 30 runs each are
   unlikely to settle the first, and still suggests 1 more of Ours and of B "for claim 1".
5. **Should "All" follow the metric?** It picks the names that are on offer when it's pressed. Press
   it for accuracy, which has only dataset A, and then choose F1, which has A and B. The form still
   shows just A, and the claim is Supported though Ours loses on B.
6. **Should a table with no headings be refused?** `Ours 91.4 80.1` and `Base 90.1 79.0`, pasted from
   a spreadsheet, give "Base on 91.4" and "Base on 80.1", and no Ours. Only the preview shows that.
7. **Should a file with an unknown key be refused?** With `"runs"` mistyped as `"run"`, the file opens
   and that result has no runs, without a word.
8. **Is a slow form acceptable for a very large claim?** With 400 results, the form for a claim of 375
   comparisons took 19 s to open. It's the only way to change or delete that claim.
