// One row of a claim's form, which reads from left to right as a sentence.
import icons { Icon }
import ../notebook
import ../rules/claim_draft { ComparisonDraft, Kind, fixed_number }
import ../rules/wording { name_of }

pub view ComparisonFields(number: Int, edit row: ComparisonDraft, on.remove) {
  <div class="comparison">
    <span class="muted">"{number}."</span>
    <select aria-label="Result {number}" value={edit @row.left}>
      <option value="">"Choose a result…"</option>
      <ResultOptions/>
    </select>
    <div>
      <select aria-label="Relation {number}" value={edit @row.kind}>
        for kind in Kind.all { <option value={kind.name}>{kind.words}</option> }
      </select>
      if @row.kind.has_margin {
        <input
          aria-label="Margin {number}"
          placeholder="How much, such as 0.5"
          value={edit @row.margin}
        />
      }
    </div>
    <div>
      <select aria-label="Compared with {number}" value={edit @row.right}>
        <option value="">"Choose…"</option>
        <option value={fixed_number}>"A fixed number"</option>
        <ResultOptions/>
      </select>
      if @row.right == fixed_number {
        <input aria-label="Number {number}" placeholder="The number" value={edit @row.number}/>
      }
    </div>
    <button
      type="button"
      class="ghost icon"
      aria-label="Remove comparison {number}"
      on.click={
        // The next row moves up under the pointer, and a double click would remove that too.
        if event.click_count <= 1 { on.remove() }
      }
    >
      <Icon name={icons.x}/>
    </button>
  </div>
}

view ResultOptions() {
  for entry in notebook.entries {
    <option value="{entry.id}">{name_of(entry.experiment.label)}</option>
  }
}
