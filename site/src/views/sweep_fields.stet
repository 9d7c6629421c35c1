// The part of a claim's form that says "this method beats those, on these datasets".
import text_search
import widgets/combobox { MultiSelect, Option }
import ../notebook
import ../rules/sweep { Better, Sweep }

pub view SweepFields(edit sweep: Sweep, on.remove) {
  live offered = @sweep.choices(notebook.entries.map(it => it.experiment.label))

  <div class="sweep">
    <div class="fields">
      <label>
        "This method"
        <select value={edit @sweep.winner}>
          for method in @offered.methods { <option value={method}>{method}</option> }
        </select>
      </label>
      <label>
        "Measured by"
        <select value={edit @sweep.metric}>
          for metric in @offered.metrics {
            <option value={metric}>{option_for(metric).label}</option>
          }
        </select>
      </label>
      <label>
        "Where"
        <select value={edit @sweep.better}>
          for way in Better.all { <option value={way.name}>"{way.name} is better"</option> }
        </select>
      </label>
    </div>
    <div class="fields">
      <Several id="rivals" label="Beats" names={@offered.rivals} chosen={edit @sweep.rivals}/>
      <Several
        id="datasets"
        label="On each of"
        names={@offered.datasets}
        chosen={edit @sweep.datasets}
      />
    </div>
    <div class="row">
      count = @sweep.rivals.size * @sweep.datasets.size
      <small class="muted">"That makes {count.with_noun("comparison", "comparisons")}."</small>
      <button type="button" class="link end" on.click={on.remove()}>"Remove these"</button>
    </div>
  </div>
}

view Several(id: HtmlName, label: Str, names: List<Text>, edit chosen: List<Text>) {
  var search = ""
  live matching = names.filter(name => text_search.contains(name, @search))

  <div class="several">
    <div class="row">
      <label for={id}>{label}</label>
      <button type="button" class="link end" aria-label="{label}: all" on.click={@chosen = names}>
        "All"
      </button>
    </div>
    // A name that she types and leaves counts too. If no result has it, saving says so.
    <MultiSelect
      id={id}
      placeholder="Choose…"
      allows_custom={true}
      chosen={@chosen.map(option_for)}
      options={@matching.map(option_for)}
      on.search={@search = value}
      on.change={@chosen = value.map(it => it.value)}
    />
  </div>
}

fn option_for(name: Str) -> Option {
  Option { value: name, label: if name.is_empty() { "(unnamed)" } else { name } }
}
