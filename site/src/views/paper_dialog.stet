// The dialogs that name the paper, start a new study and open another.
import ./form_dialog { FormDialog }
import ../notebook { Snapshot }
import ../rules/study { Paper }
import ../study_files

type Purpose = new_study(seen: Snapshot) | details

var purpose: Purpose? = none
var draft = Paper {}

// The details as they were when the form opened.
var original = Paper {}

pub fn open_new() {
  (@purpose, @draft) = (:new_study(notebook.snapshot()), Paper {})
}

pub fn open_details() {
  (@purpose, @draft, @original) = (:details, notebook.current.paper, notebook.current.paper)
}

fn save() {
  paper = Paper {
    title: @draft.title.trim(),
    citation: @draft.citation.trim(),
    rerun_by: @draft.rerun_by.trim(),
  }

  is_saved = if @purpose is some(:new_study(seen)) {
    study_files.start_new(paper, seen)
  } else {
    notebook.change("Saved the details.", :set_paper(paper, @original))
  }

  if is_saved { @purpose = none }
}

pub view PaperDialog() {
  live is_new = @purpose is some(:new_study(_))

  if @purpose is not none {
    <FormDialog
      title={if @is_new { "New study" } else { "Paper details" }}
      submit={if @is_new { "Start" } else { "Save details" }}
      problem={none}
      on.submit={save()}
      on.close={@purpose = none}
    >
      view extra() {
        if @is_new { <SaveFirst/> }
      }
      <label>"The paper's title" <input value={edit @draft.title}/></label>
      <div class="fields">
        <label>"Authors and year" <input value={edit @draft.citation}/></label>
        <label>"Your name" <input value={edit @draft.rerun_by}/></label>
      </div>
      if @is_new { <ReplacingWarning/> }
    </FormDialog>
  }
}

pub view OpenDialog() {
  if study_files.offered is some(offered) {
    <FormDialog
      title="Open this study?"
      submit="Open"
      problem={none}
      on.submit={study_files.accept()}
      on.close={study_files.decline()}
    >
      view extra() { <SaveFirst/> }
      <p><b>{offered.study.paper.title}</b></p>
      <ReplacingWarning/>
    </FormDialog>
  }
}

view ReplacingWarning() {
  <p class="muted">"It takes the place of the study that's open. To keep that, save it first."</p>
}

view SaveFirst() {
  <button type="button" class="ghost" on.click={study_files.download()}>
    "Save the open study"
  </button>
}
