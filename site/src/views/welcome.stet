// What a newcomer sees: a word about the example, and then how to begin an empty study.
import ./paper_dialog
import ./result_dialog
import ./table_dialog

pub view ExampleNotice() {
  <div class="notice">
    <p>
      <b>"Which of a paper's claims survive your reruns? "</b>
      "Try a verdict on this made-up example."
    </p>
    <button class="small" on.click={paper_dialog.open_new()}>"Start your own study"</button>
  </div>
}

pub view FirstSteps() {
  <main class="flow narrow">
    <h1>"Begin with the paper's numbers"</h1>
    <ol>
      <li><b>"Enter the results"</b>" just as they're printed, and add your runs to each."</li>
      <li><b>"Write each claim"</b>" as comparisons, such as one method beating another."</li>
      <li><b>"Judge the queue."</b>" The claims and the report follow your verdicts."</li>
    </ol>
    <div class="row">
      <button class="primary" on.click={table_dialog.open()}>"Paste a table"</button>
      <button on.click={result_dialog.open_new()}>"Add a result"</button>
    </div>
    <p class="muted">"Your study is kept in this browser, and isn't sent anywhere."</p>
  </main>
}
