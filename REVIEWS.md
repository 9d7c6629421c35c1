# Reviews

## 2027-01-08, at e2559c9

Three bugs, none of which gives a claim the wrong status. Questions 1, 2 and 5 can give a misleading
Supported, and are worth the owner's time first.

### What was tried

The built page, in Chromium, with real keys, clicks and pastes.

- 625 generated claims, with 1,076 comparisons, beside a separate model in exact fractions. Every
  status, outcome, interval and suggested rerun agreed.
- Can't run with requests for runs, corrections, logs, Undo, files and a second tab. Keys in menus,
  forms and fields, and double clicks.
- About 75 odd tables, logs and lists of runs. Files that were edited, cut short or opened twice.
- Two tabs, full storage, a killed browser, the print layout, a phone's width and odd names in Markdown.
- 1,200 results with 1,160 comparisons (a verdict took under 1 s, and the report 4 s), and 20,000
  runs of one result (13 s to add them).

### Bugs, worst first

1. **A form that's left open erases another tab's runs.**
   - Input: open the page in two tabs. In the first, choose Study, New study, and press "Save the
     open study". In the second, add the runs 61.5 and 62.5 to a result. In the first, press Start.
   - Right: the form refuses, or says that the study has changed. README says "A form that's been
     left open can't erase another tab's work", and she saved first, as the form told her to.
   - Seen: the study is replaced with no further word, and the two runs are in neither the file nor
     the browser's copy. The second tab's Undo is disabled. The first tab's can bring them back, but
     only until it's reloaded or the second tab changes anything. "Open this study?" does the same.
2. **Undo can't bring back a note that was erased.**
   - Input: write the note "needs gpus" on a result, and look at the Report. Go back to that result,
     select the note and delete it. Go to the Report, and press Undo.
   - Right: the note comes back, since erasing it was the last thing that she did, on a later visit.
   - Seen: the page says "Undone.", and there's still no note. Redo doesn't give it either. It's lost
     whenever writing it was the last change before erasing it.
3. **Plain LaTeX spacing ends up in a method's name, or gets the table refused.**
   - Input: paste this table, which has a space before `[0.5ex]`.

         Method & RTE \\ [0.5ex]
         \hline
         Ours & 71.2 \\
         Base & 70.1 \\

   - Right: Ours and Base on RTE. README accepts plain LaTeX, where that's only a gap below the row.
   - Seen: the first result is previewed and saved as "[0.5ex] Ours". `\midrule[0.5pt]` likewise
     gives "[0.5pt] Ours". A table that ends with `\\ [1ex]` or `\bottomrule[1pt]` is refused, as in
     "The row for [1ex] doesn't have 2 cells, as the headings do."

### For the owner to decide

Each was seen, and follows the rules as they're written.

1. **Should mixing percentages and fractions get a warning?** An error is printed 4.5%, and its runs
   are 0.084, 0.085 and 0.086, which is 8.5%. Judged Differs, "is lower than 5%" is Supported with no
   warning. The queue's hint about percentages only comes when the two are about 100 times apart.
   Likewise a result of 76.3% is Supported as higher than one of 0.80, and than the fixed number 0.9.
2. **Should a log that has the same seed twice be questioned?** Take a `method,seed,value` log with
   71, 72 and 73 for Ours and 69, 70 and 71 for Base. "Ours is higher" is Inconclusive (−0.27 to
   4.27). With those six lines in the log twice, seeds and all, nothing is asked, each result gets 6
   runs, and it's Supported (0.85 to 3.15).
3. **Should a claim that has failed stay Open for good?** Ours is claimed to beat Base and Huge. It
   Fails against Base, with both judged, and Huge can't be run. The report counts "0 not supported",
   though no run of Huge could save the claim. This is part of README's open question.
4. **Should reruns be suggested for a claim that they'd leave Inconclusive?** Ours (71 72 73) is
   claimed to beat Base (70.9 71.9 72.9) and B (69 70 71). The report says that 30 runs each are
   unlikely to settle the first, and still suggests 1 more of Ours and of B "for claim 1".
5. **Should "All" follow the metric?** It picks the names that are on offer when it's pressed. Press
   it for accuracy, which has only dataset A, and then choose F1, which has A and B. The form still
   shows just A, and the claim is Supported though Ours loses on B.
6. **Should a table with no headings be refused?** `Ours 91.4 80.1` and `Base 90.1 79.0`, pasted from
   a spreadsheet, give "Base on 91.4" and "Base on 80.1", and no Ours. Only the preview shows that.
7. **Should a file with an unknown key be refused?** With `"runs"` mistyped as `"run"`, the file opens
   and that result has no runs, without a word.
8. **Is a slow form acceptable for a very large claim?** With 400 results, the form for a claim of 375
   comparisons took 19 s to open. It's the only way to change or delete that claim.

## 2027-01-08, again, at 14185a9

The code is as it was for the review above, so its bugs are still open, and the numbers here carry
on from it. Three more bugs. In 4 and 5, the form saves other comparisons than those she typed, so a
claim can get the wrong status. Bug 4 is the one to mend first.

### What was tried

The built page, in Chromium, where the first review says that it didn't look.

- A claim's form: typing names that contain one another or have commas, removing rows from the
  middle, changing the winner, and results with no dataset.
- Studies from the builds at 4896853 and 8258889, both in the browser and as files. They opened with
  their verdicts. A tab of the older build, left open, put its example in place of a study with a
  Can't run. "Save the unreadable study" gave a file that brought it back.
- A held Enter, a double tap, keys after the focus is lost, Back with a form open, and editing a note
  in the middle and with an input method. None gave a stray verdict or lost any text.
- 22 odd logs, such as with repeated headings, ragged lines or a byte order mark, and 9 odd tables.
- The Dataset filter, a PDF from dark mode with long names, and a report of 1,100 rows, none missing.
- A log of 6,000 lines for 1,200 results, which took about 1 s to paste and 1 s to add.

### Bugs, worst first

4. **A name that's typed in full, with Enter, picks another name that contains it.**
   - Input: paste this table. Give each result three runs: its printed number, 1 less and 1 more.
     Judge them all Matches.

         Method,CIFAR-100,CIFAR-10
         Ours,80.0,90.0
         Base,70.0,95.0

     Add a claim by "One method beats others", and press All for "Beats". In "On each of", type
     `CIFAR-10`, Enter, `CIFAR-100`, Enter. Save it.
   - Right: two comparisons, and Not supported, since Ours loses on CIFAR-10. She typed both names
     exactly, and README says "A name that's typed but not picked counts".
   - Seen: one comparison, on CIFAR-100, and the claim is **Supported**. The first Enter chose
     CIFAR-100, and the second added nothing. The form showed one chip and "That makes 1 comparison",
     with no warning.
   - Rivals do the same. With rows Ours 80.0, RoBERTa 70.0 and BERT 85.0, `BERT` and Enter chooses
     RoBERTa, and the claim is Supported. `BERT` and Tab chooses BERT, and it's Not supported. It
     happens when the longer name was entered first, and so is highlighted at the top of the list.
5. **A name with a comma is split as it's typed into a claim.**
   - Input: results for `Ours` (80.0), `BERT` (85.0) and `BERT, frozen` (70.0) on RTE, run and judged
     as above. Claim that Ours beats others on All datasets. In "Beats", type `BERT, frozen` and Enter.
   - Right: one comparison, and Supported. That's the method's name, as the page itself lists it.
   - Seen: the form has two chips, "BERT" and "BERT, frozen", and the claim is **Not supported**, for
     a loss to a method that she didn't name. With Tab in place of Enter, it's refused: "There's no
     result for frozen on RTE."
6. **LaTeX's `\&` gets a table refused, and `\_` keeps its backslash.** This is akin to bug 3.
   - Input: paste `Method & Q\&A \\ Ours & 70.1 \\`, or `Method & SST\_2 \\ Ours & 71.2 \\`.
   - Right: Ours on Q&A, or on SST_2. README accepts plain LaTeX, and that's how it writes them.
   - Seen: the first is refused with "The row for Ours doesn't have 3 cells, as the headings do." The
     second is saved as `SST\_2`, and a log that says SST_2 then "doesn't fit any of your results".

### For the owner to decide

Each was seen, and follows the rules as they're written.

9. **Should a log's summary lines count as runs?** Seeds aren't read. So in a `method,seed,value` log
   with the runs 9.9, 10.0 and 10.1, the lines `Ours,mean,10.0` and `Ours,std,0.1` are two more runs,
   and nothing is asked. The mean becomes 8.02. Judged Differs, "is lower than" a rival's 9.0 was
   Supported by the means alone, as a close call.
10. **Should two columns pasted into "Type or paste runs" be refused?** Seeds 1, 2 and 3 beside 71.2,
    71.5 and 72.0, copied from a spreadsheet, become six runs. So does a pandas column's index. The
    page then says that "your runs' spread reaches" the printed number.
11. **Should a table say when it prints another number for a result that's entered?** Ours on RTE is
    91.4. A second table with the same metric, or with none, gives it as 88.0. The preview says "is
    already entered, and is left alone", just as if they agreed, and shows neither number. She could
    miss that the paper disagrees with itself, or that she forgot to name the second table's metric.
12. **Should a suggestion that she has taken up be listed twice?** Ours (71 72 73) is claimed to beat
    Base (69 70 71), and she presses N at the suggested 1 run. The report then has both "Ours: needs 1
    more run" and "Ours: 1 more run, for claim 1". That's one run, but it reads as two.
13. **How much LaTeX is "plain"?** `BERT~\cite{devlin2019}`, `\multicolumn{1}{c}{RTE}` and
    `\rowcolor{gray!20} Ours` are accepted, as the names `BERT~\citedevlin2019`, `\multicolumn1cRTE`
    and `\rowcolorgray!20 Ours`. The preview shows them. Once added, each result is renamed by hand.
