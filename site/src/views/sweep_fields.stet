// The part of a claim's form that says "this method beats those, on these datasets".
import ./names_field { NamesField, label_for }
import ../notebook
import ../rules/sweep { Better, Sweep }
import ../rules/typed_names { Names }

pub view SweepFields(edit sweep: Sweep, on.remove) {
  live labels = notebook.entries.map(it => it.experiment.label)
  live offered = @sweep.choices(@labels)

  <div class="sweep">
    <div class="fields">
      <label>
        "This method"
        <select value={edit @sweep.winner}>
          for method in @offered.methods { <option value={method}>{method}</option> }
        </select>
      </label>
      <label>
        "Measured by"
        <select value={@sweep.metric} on.change={@sweep.set_metric(value)}>
          for metric in @offered.metrics {
            <option value={metric}>{label_for(metric)}</option>
          }
        </select>
      </label>
      <label>
        "Where"
        <select value={edit @sweep.better}>
          for way in Better.all { <option value={way.name}>"{way.name} is better"</option> }
        </select>
      </label>
    </div>
    <div class="fields">
      <NamesField
        id="rivals"
        label="Beats"
        names={Names { offered: @offered.rivals, all: @offered.methods }}
        chosen={edit @sweep.rivals}
      />
      <NamesField
        id="datasets"
        label="On each of"
        names={Names { offered: @offered.datasets, all: @labels.map(it => it.dataset) }}
        chosen={edit @sweep.datasets}
      />
    </div>
    <div class="row">
      count = @sweep.rivals.size * @sweep.datasets.size
      <small class="muted">"That makes {count.with_noun("comparison", "comparisons")}."</small>
      <button type="button" class="link end" on.click={on.remove()}>"Remove these"</button>
    </div>
  </div>
}
