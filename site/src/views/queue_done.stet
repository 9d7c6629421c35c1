// What takes the place of a result when the queue has none left.
import ./report_screen { Reruns, Scoreboard }
import ../notebook
import ../rules/report { report_of }

pub view QueueDone() {
  live told = report_of(notebook.current)

  <section class="card">
    <h1>"The queue is clear"</h1>
    <div><Scoreboard summary={@told.summary}/></div>
    if @told.has_reruns() {
      <h2>"Reruns still needed"</h2>
      <div><Reruns told={@told}/></div>
    }
    if notebook.standings.is_empty() {
      <a class="button primary" href="?screen=claims">"Enter the claims"</a>
    } else {
      <a class="button primary" href="?screen=report">"Read the report"</a>
    }
  </section>
}
