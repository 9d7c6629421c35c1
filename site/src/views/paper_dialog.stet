// The dialogs that name the paper, start a new study and open another.
import ./form_dialog { FormDialog }
import ../notebook { Snapshot }
import ../rules/study { Paper }
import ../study_files

// `seen` is what the form would replace, as it found it.
type Opening = new_study(seen: Snapshot) | details(seen: Paper)

var opening: Opening? = none

pub fn open_new() { @opening = :new_study(notebook.snapshot()) }

pub fn open_details() { @opening = :details(notebook.current.paper) }

fn close() { @opening = none }

fn save(draft: Paper, opening: Opening) {
  paper = Paper {
    title: draft.title.trim(),
    citation: draft.citation.trim(),
    rerun_by: draft.rerun_by.trim(),
  }

  is_saved = match opening {
    :new_study(seen) => study_files.start_new(paper, seen)
    :details(seen) => notebook.change("Saved the details.", :set_paper(paper, seen))
  }

  if is_saved { close() }
}

pub view PaperDialog() {
  if @opening is some(opening) { <PaperForm opening={opening}/> }
}

view PaperForm(opening: Opening) {
  var draft = if opening is :details(seen) { seen } else { Paper {} }
  live is_new = opening is :new_study(_)

  <FormDialog
    title={if @is_new { "New study" } else { "Paper details" }}
    submit={if @is_new { "Start" } else { "Save details" }}
    problem={none}
    on.submit={save(@draft, opening)}
    on.close={close()}
  >
    view extra() {
      if @is_new { <SaveFirst/> }
    }
    <label>"The paper's title" <input value={edit @draft.title}/></label>
    <div class="fields">
      <label>"Authors and year" <input value={edit @draft.citation}/></label>
      <label>"Your name" <input value={edit @draft.rerun_by}/></label>
    </div>
    if @is_new { <ReplacingWarning/> }
  </FormDialog>
}

pub view OpenDialog() {
  if study_files.offered is some(offered) {
    <FormDialog
      title="Open this study?"
      submit="Open"
      problem={none}
      on.submit={study_files.accept()}
      on.close={study_files.decline()}
    >
      view extra() { <SaveFirst/> }
      <p><b>{offered.study.paper.title}</b></p>
      <ReplacingWarning/>
    </FormDialog>
  }
}

view ReplacingWarning() {
  <p class="muted">"It takes the place of the study that's open. To keep that, save it first."</p>
}

view SaveFirst() {
  <button type="button" class="ghost" on.click={study_files.download()}>
    "Save the open study"
  </button>
}
