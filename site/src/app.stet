// Did It Reproduce sets a paper's numbers beside a student's runs, and says which claims survived.
import site
import widgets/toasts
import widgets/tooltips
import ./commands
import ./views/queue_screen { QueueScreen }
import ./views/top_bar { TopBar }

const config = site.Config { base: "./" }

view Page() {
  <div class="shell" on.keydown={commands.press(event)}>
    <TopBar/>
    <QueueScreen/>
    <toasts.ToastList/>
    <tooltips.Tooltips/>
  </div>
}
