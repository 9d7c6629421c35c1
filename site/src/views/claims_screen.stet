import icons { Icon }
import ./claim_dialog
import ./claim_section { ClaimSection }
import ./verdict_map { VerdictMap }
import ../notebook

pub view ClaimsScreen() {
  <main class="flow">
    <header>
      <hgroup>
        <h1>"Claims"</h1>
        <p>
          "A claim is supported once its results are all judged, and its comparisons hold in your runs."
        </p>
      </hgroup>
      <button
        class="primary"
        disabled={notebook.entries.is_empty()}
        on.click={claim_dialog.open_new()}
      >
        <Icon name={icons.plus}/>"Add a claim"
      </button>
    </header>
    if notebook.standings.is_empty() {
      <p class="empty">
        "No claims yet. A claim compares the paper's results, so enter those first."
      </p>
    }
    <div class="stack">
      for standing in notebook.standings {
        <ClaimSection class="card" standing={standing}>
          <button
            class="ghost icon small"
            aria-label="Edit claim {standing.number}"
            on.click={claim_dialog.open(standing)}
          >
            <Icon name={icons.pencil}/>
          </button>
        </ClaimSection>
      }
    </div>
    if not notebook.standings.is_empty() { <VerdictMap/> }
  </main>
}
