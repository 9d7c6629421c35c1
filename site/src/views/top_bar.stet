import icons { Icon }
import ../navigation { Screen }
import ../notebook

pub view TopBar() {
  <header>
    <a class="brand" href="?screen=queue">
      <img src="icon.svg" alt="" width="26" height="26"/>
      "Did It Reproduce"
    </a>
    <nav>
      for screen in Screen.all { <ScreenLink screen={screen}/> }
    </nav>
    <div class="row tools">
      <button
        class="ghost icon"
        aria-label="Undo"
        data-tip="Undo"
        disabled={not notebook.can_undo}
        on.click={notebook.step_back()}
      >
        <Icon name={icons.undo_2}/>
      </button>
      <button
        class="ghost icon"
        aria-label="Redo"
        data-tip="Redo"
        disabled={not notebook.can_redo}
        on.click={notebook.step_forward()}
      >
        <Icon name={icons.redo_2}/>
      </button>
    </div>
  </header>
}

view ScreenLink(screen: Screen) {
  <a href="?screen={screen.name}" aria-current={if navigation.screen == screen { "page" }}>
    match screen {
      :queue => <Icon name={icons.scale}/>
      :results => <Icon name={icons.table_2}/>
      :claims => <Icon name={icons.network}/>
      :report => <Icon name={icons.file_text}/>
    }
    {screen.title}
  </a>
}
