// The part of a claim's form that says "this method beats those, on these datasets".
import unicode
import widgets/combobox { MultiSelect, Option }
import ../notebook
import ../rules/sweep { Better, Sweep, name_in_full, names_chosen, names_matching }

pub view SweepFields(edit sweep: Sweep, on.remove) {
  live labels = notebook.entries.map(it => it.experiment.label)
  live offered = @sweep.choices(@labels)

  <div class="sweep">
    <div class="fields">
      <label>
        "This method"
        <select value={edit @sweep.winner}>
          for method in @offered.methods { <option value={method}>{method}</option> }
        </select>
      </label>
      <label>
        "Measured by"
        <select value={@sweep.metric} on.change={@sweep.set_metric(value)}>
          for metric in @offered.metrics {
            <option value={metric}>{option_for(metric).label}</option>
          }
        </select>
      </label>
      <label>
        "Where"
        <select value={edit @sweep.better}>
          for way in Better.all { <option value={way.name}>"{way.name} is better"</option> }
        </select>
      </label>
    </div>
    <div class="fields">
      <Several
        id="rivals"
        label="Beats"
        names={@offered.rivals}
        known={@offered.rivals + @offered.methods}
        chosen={edit @sweep.rivals}
      />
      <Several
        id="datasets"
        label="On each of"
        names={@offered.datasets}
        known={@offered.datasets + @labels.map(it => it.dataset)}
        chosen={edit @sweep.datasets}
      />
    </div>
    <div class="row">
      count = @sweep.rivals.size * @sweep.datasets.size
      <small class="muted">"That makes {count.with_noun("comparison", "comparisons")}."</small>
      <button type="button" class="link end" on.click={on.remove()}>"Remove these"</button>
    </div>
  </div>
}

// MultiSelect leaves a chosen value out of its list, and Enter would then take the next. So a name
// that she types again is listed with this after its value.
const again = "\n"

// MultiSelect ends a typed name at any of these, if it allows custom ones.
const separators = ascii_set(",;\t\n")

// `names` are those on offer, and `known` also has the rest of the study's.
view Several(
  id: HtmlName,
  label: Str,
  names: List<Text>,
  known: List<Text>,
  edit chosen: List<Text>,
) {
  var search = ""
  var times_emptied = 0
  live typed_name = name_in_full(@search, known)
  live would_split = known.any(name => name.bytes.find_in(separators) is not none)
  live options = names_matching(@search, names, known).map(name => {
    if name == @typed_name and @chosen.has(name) {
      Option { value: name + again, label: name }
    } else {
      option_for(name)
    }
  })

  // Does MultiSelect's job where that would split a name. Returns whether she had typed one.
  fn take_typed() -> ignorable Bool {
    typed = Text(unicode.trim(@search))
    if not @would_split or typed.is_empty() { return false }
    @chosen = names_chosen(@chosen + [typed], known)
    @search = ""
    @times_emptied += 1
    true
  }

  <div class="several">
    <div class="row">
      <label for={id}>{label}</label>
      <button type="button" class="link end" aria-label="{label}: all" on.click={@chosen = names}>
        "All"
      </button>
    </div>
    // A name that she types and leaves counts too. If no result has it, saving says so.
    <MultiSelect
      key={@times_emptied}
      id={id}
      placeholder="Choose…"
      allows_custom={not @would_split}
      chosen={@chosen.map(option_for)}
      options={@options}
      on.search={@search = value}
      on.change={
        @chosen =
          names_chosen(value.map(it => Text(it.value.strip_suffix(again) else it.value)), known)
      }
      on.blur={take_typed()}
      on.keydown={
        if event.key == "Enter" and take_typed() {
          event.prevent_default()
          Window.focus(id)
        }
      }
    >
      view row(option) {
        {option.label}
        if option.value.ends_with(again) { <span class="muted">" (already chosen)"</span> }
      }
    </MultiSelect>
  </div>
}

fn option_for(name: Str) -> Option {
  Option { value: name, label: if name.is_empty() { "(unnamed)" } else { name } }
}
