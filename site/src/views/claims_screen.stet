import ./claim_section { ClaimSection }
import ../notebook

pub view ClaimsScreen() {
  <main class="flow">
    <header>
      <hgroup>
        <h1>"Claims"</h1>
        <p>
          "A claim is supported once its results are all judged, and its comparisons hold in your means."
        </p>
      </hgroup>
    </header>
    if notebook.standings.is_empty() {
      <p class="empty">
        "No claims yet. A claim compares the paper's results, so enter those first."
      </p>
    }
    <div class="stack">
      for standing in notebook.standings { <ClaimSection class="card" standing={standing}/> }
    </div>
  </main>
}
