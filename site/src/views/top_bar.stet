import icons { Icon }
import uploads
import widgets/menus { Menu, MenuItem }
import ./paper_dialog
import ../navigation { Screen }
import ../notebook
import ../study_files

pub view TopBar() {
  <header>
    <a class="brand" href="?screen=queue">
      <img src="icon.svg" alt="" width="26" height="26"/>
      "Did It Reproduce"
    </a>
    <nav>
      for screen in Screen.all { <ScreenLink screen={screen}/> }
    </nav>
    <div class="row tools">
      <button
        class="ghost icon"
        aria-label="Undo"
        data-tip="Undo"
        disabled={not notebook.can_undo}
        on.click={notebook.step_back()}
      >
        <Icon name={icons.undo_2}/>
      </button>
      <button
        class="ghost icon"
        aria-label="Redo"
        data-tip="Redo"
        disabled={not notebook.can_redo}
        on.click={notebook.step_forward()}
      >
        <Icon name={icons.redo_2}/>
      </button>
      <StudyButtons/>
    </div>
  </header>
}

view ScreenLink(screen: Screen) {
  <a href="?screen={screen.name}" aria-current={if navigation.screen == screen { "page" }}>
    match screen {
      :queue => <Icon name={icons.scale}/>
      :results => <Icon name={icons.table_2}/>
      :claims => <Icon name={icons.network}/>
      :report => <Icon name={icons.file_text}/>
    }
    {screen.title}
    if screen == :queue and not notebook.queue.is_empty() {
      <span class="count wide-only" aria-hidden="true">"{notebook.queue.size}"</span>
    }
  </a>
}

view StudyButtons() {
  live title = notebook.current.paper.title

  <uploads.FileButton
    class="ghost icon"
    aria-label="Open a saved study"
    data-tip="Open a saved study"
    accept=".json"
    multiple={false}
    on.files={for file in value { study_files.open_file(file) }}
  >
    <Icon name={icons.folder_open}/>
  </uploads.FileButton>
  <Menu class="ghost" aria-label="Study">
    view label() {
      <span class="study-title wide-only">
        if @title.is_empty() { "Study" } else { {@title} }
      </span>
      <Icon name={icons.chevron_down}/>
    }
    <MenuItem on.click={paper_dialog.open_details()}>"Paper details"</MenuItem>
    <MenuItem on.click={study_files.download()}>"Save to a file"</MenuItem>
    for i, text in notebook.unreadable key i {
      <MenuItem on.click={study_files.download_unreadable(text)}>
        if notebook.unreadable.size == 1 {
          "Save the unreadable study"
        } else {
          "Save unreadable study {i + 1}"
        }
      </MenuItem>
    }
    <MenuItem on.click={paper_dialog.open_new()}>"New study"</MenuItem>
    <MenuItem on.click={study_files.open_example()}>"Open the example"</MenuItem>
  </Menu>
}
