// A field for several of the study's methods, or several of its datasets.
import unicode
import widgets/combobox { MultiSelect, Option }
import ../rules/typed_names { Names }

// A name that she types in full heads the list, and each name that she enters is chosen once. One
// that she types and leaves counts too. If no result has it, saving says so.
pub view NamesField(id: HtmlName, label: Str, names: Names, edit chosen: List<Text>) {
  var typed = ""
  live may_split = not names.all.any(has_separator)
  live in_full = names.in_full(@typed)
  live rows = names.matching(@typed)
    .map(name => Row { name, is_repeat: name == @in_full and @chosen.has(name) })

  <div class="several">
    <div class="row">
      <label for={id}>{label}</label>
      <button
        type="button"
        class="link end"
        aria-label="{label}: all"
        on.click={@chosen = names.offered}
      >
        "All"
      </button>
    </div>
    <Picker
      id={id}
      chosen={@chosen}
      rows={@rows}
      may_split={@may_split}
      typed={edit @typed}
      on.change={@chosen = names.chosen(value)}
    />
  </div>
}

pub fn label_for(name: Str) -> Text {
  if name.is_empty() { "(unnamed)" } else { name }
}

// All that follows fits MultiSelect to that rule.

// A name in the list. It's a repeat if she has typed it in full and it's already chosen.
data Row { name: Text, is_repeat: Bool = false }

// MultiSelect leaves a chosen value out of its list, and Enter would then take the next. So a
// repeat's value has this after it, which she can't type.
const repeat_mark = "\n"

fn Row.option(self) -> Option {
  Option { value: if @is_repeat { @name + repeat_mark } else { @name }, label: label_for(@name) }
}

fn Row.from(option: Option) -> Row {
  unmarked = option.value.strip_suffix(repeat_mark)
  Row { name: unmarked else option.value, is_repeat: unmarked is not none }
}

// With `allows_custom`, MultiSelect passes on typed text itself, but always splits it at these.
const separators = ascii_set(",;\t\n")

fn has_separator(name: Text) -> Bool { name.bytes.find_in(separators) is not none }

// `on.change` is given the names that were chosen, with whatever she has entered or removed.
view Picker(
  id: HtmlName,
  chosen: [Text],
  rows: [Row],
  may_split: Bool,
  edit typed: Text,
  on.change: List<Text>,
) {
  // MultiSelect keeps its own text, and the only way to empty that is to give it a new key.
  var times_emptied = 0

  // Where a name mustn't be split, `allows_custom` is off, so this passes the text on whole. It
  // returns whether there was any to pass on.
  fn enter_whole() -> ignorable Bool {
    name = Text(unicode.trim(@typed))
    if may_split or name.is_empty() { return false }
    on.change(chosen + [name])
    @typed = ""
    @times_emptied += 1
    true
  }

  <MultiSelect
    key={@times_emptied}
    id={id}
    placeholder="Choose…"
    allows_custom={may_split}
    chosen={chosen.map(name => Row { name }.option())}
    options={rows.map(it => it.option())}
    on.search={@typed = value}
    on.change={on.change(value.map(option => Row.from(option).name))}
    on.blur={enter_whole()}
    on.keydown={
      if event.key == "Enter" and enter_whole() {
        // Enter mustn't also save the claim, and the field that had the focus has been replaced.
        event.prevent_default()
        Window.focus(id)
      }
    }
  >
    view row(option) {
      {option.label}
      if Row.from(option).is_repeat { <span class="muted">" (already chosen)"</span> }
    }
  </MultiSelect>
}
