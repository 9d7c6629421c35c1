// Did It Reproduce sets a paper's numbers beside a student's runs, and says which claims survived.
import site
import widgets/toasts
import widgets/tooltips
import ./commands
import ./navigation
import ./notebook
import ./views/claim_dialog { ClaimDialog }
import ./views/claims_screen { ClaimsScreen }
import ./views/log_dialog { LogDialog }
import ./views/paper_dialog { OpenDialog, PaperDialog }
import ./views/queue_screen { QueueScreen }
import ./views/report_screen { ReportScreen }
import ./views/result_dialog { ResultDialog }
import ./views/results_screen { ResultsScreen }
import ./views/table_dialog { TableDialog }
import ./views/top_bar { TopBar }
import ./views/welcome { FirstSteps }

const config = site.Config { base: "./" }

view Page() {
  <div class="shell" on.keydown={commands.press(event)}>
    <title>"{navigation.screen.title} · Did It Reproduce"</title>
    <TopBar/>
    match navigation.screen {
      :queue if notebook.entries.is_empty() => <FirstSteps/>
      :queue => <QueueScreen/>
      :results => <ResultsScreen/>
      :claims => <ClaimsScreen/>
      :report => <ReportScreen/>
    }
    <ResultDialog/>
    <TableDialog/>
    <LogDialog/>
    <ClaimDialog/>
    <PaperDialog/>
    <OpenDialog/>
    <toasts.ToastList/>
    <tooltips.Tooltips/>
  </div>
}
