// Did It Reproduce sets a paper's numbers beside a student's runs, and says which claims survived.
import site
import widgets/toasts
import widgets/tooltips
import ./views/queue_screen { QueueScreen }

const config = site.Config { base: "./" }

view Page() {
  <div class="shell">
    <header>
      <a class="brand" href="?screen=queue">
        <img src="icon.svg" alt="" width="26" height="26"/>
        "Did It Reproduce"
      </a>
    </header>
    <QueueScreen/>
    <toasts.ToastList/>
    <tooltips.Tooltips/>
  </div>
}
