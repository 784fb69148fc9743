import icons { Icon }
import widgets/dialog
import ./board/board { Board }
import ./dialogs/notebook_dialog { NotebookDialog }
import ./panel/panel { Panel }
import ./state/hand

var shows_notebook = false

view Page() {
  <div class="workshop">
    <header class="masthead">
      <img src="/star.svg" alt=""/>
      <h1>"Zellige " <small>"Finding a pattern's symmetries"</small></h1>
      <button class="ghost" on.click={hand.toggle_marks()}>
        <Icon name={if hand.shows_marks { icons.eye_off } else { icons.eye }}/>
        <span>
          if hand.shows_marks { "Hide marks" } else { "Show marks" }
        </span>
      </button>
      <button class="ghost" on.click={@shows_notebook = true}>
        <Icon name={icons.notebook_pen}/><span>"Notebook"</span>
      </button>
    </header>
    <main>
      <Board/>
      <Panel/>
    </main>
    if @shows_notebook { <NotebookDialog on.close={@shows_notebook = false}/> }
    <dialog.ConfirmDialog/>
  </div>
}
