// Did It Reproduce sets a paper's numbers beside a student's runs, and says which claims survived.
import site
import widgets/toasts
import widgets/tooltips
import ./commands
import ./judging
import ./navigation
import ./notebook
import ./study_files
import ./views/claim_dialog { ClaimDialog }
import ./views/claims_screen { ClaimsScreen }
import ./views/log_dialog { LogDialog }
import ./views/paper_dialog { OpenDialog, PaperDialog }
import ./views/queue_screen { QueueScreen }
import ./views/report_screen { ReportScreen }
import ./views/result_dialog { ResultDialog }
import ./views/results_screen { ResultsScreen }
import ./views/table_dialog { TableDialog }
import ./views/top_bar { TopBar }
import ./views/verdict_buttons { VerdictButtons }
import ./views/welcome { FirstSteps }

// These cover every handler. The saved study changes only by a `Change`, by Undo or Redo, or by way
// of the two dialogs that warn her that it will be replaced.
claim never uses Storage.set except [notebook.save]
claim never uses notebook.save except [notebook.apply, notebook.restore, notebook.replace_study]
claim never uses notebook.restore except [notebook.step_back, notebook.step_forward]
claim never uses notebook.replace_study except [study_files.accept, study_files.start_new]
claim never uses study_files.accept except [OpenDialog]
claim never uses study_files.start_new except [PaperDialog]

// A verdict comes only from its button or its key, and never from a form, a table or a log.
claim before notebook.apply(wanted) {
  if wanted is :judge(_, verdict, _) { judging.allows(verdict) returned true }
}

claim never uses judging.allows except [commands.press, VerdictButtons]

const config = site.Config { base: "./" }

view Page() {
  <div class="shell" on.keydown={commands.press(event)}>
    <title>"{navigation.screen.title} · Did It Reproduce"</title>
    <TopBar/>
    match navigation.screen {
      :queue if notebook.entries.is_empty() => <FirstSteps/>
      :queue => <QueueScreen/>
      :results => <ResultsScreen/>
      :claims => <ClaimsScreen/>
      :report => <ReportScreen/>
    }
    <ResultDialog/>
    <TableDialog/>
    <LogDialog/>
    <ClaimDialog/>
    <PaperDialog/>
    <OpenDialog/>
    <toasts.ToastList/>
    <tooltips.Tooltips/>
  </div>
}
