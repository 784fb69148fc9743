// A drill in finding the symmetries of Moroccan tile patterns.
import icons { Icon }
import widgets/dialog
import widgets/shortcuts
import ./board/board { Board }
import ./dialogs/glazes_dialog { GlazesDialog }
import ./dialogs/help_dialog { HelpDialog }
import ./dialogs/notebook_dialog { NotebookDialog }
import ./panel/panel { Panel }
import ./state/commands { Action }
import ./state/display
import ./state/hand
import ./state/trial
import ./state/workshop

type Leaf = notebook | glazes | help

var open_leaf: Leaf? = none
var listener = shortcuts.Listener()

fn run(action: Action) {
  match action {
    :pick_up(tool) => {
      hand.pick_up(tool)
      Window.focus("board")
    }
    :put_down => {
      hand.drop_pins()
      trial.lift_copy()
    }
    :toggle_marks => display.toggle_marks()
    :open_notebook => @open_leaf = :notebook
    :open_glazes => @open_leaf = :glazes
    :open_help => @open_leaf = :help
  }
}

view Page() {
  <div
    class="workshop"
    class.marking={not workshop.is_finished}
    on.keydown={if @listener.press(event, commands.available) is some(action) { run(action) }}
    on.pointermove={hand.follow_pointer(:page_move, event)}
    on.pointerup={hand.follow_pointer(:page_up, event)}
  >
    <Masthead/>
    <main>
      <Board/>
      <Panel/>
    </main>
    if @open_leaf == :notebook { <NotebookDialog on.close={@open_leaf = none}/> }
    if @open_leaf == :glazes { <GlazesDialog on.close={@open_leaf = none}/> }
    if @open_leaf == :help { <HelpDialog on.close={@open_leaf = none}/> }
    <dialog.ConfirmDialog/>
  </div>
}

view Masthead() {
  <header class="masthead">
    <img src="/star.svg" alt=""/>
    <h1>"Zellige " <small>"Finding a pattern's symmetries"</small></h1>
    <button class="ghost" on.click={run(:toggle_marks)}>
      <Icon name={if display.shows_marks { icons.eye_off } else { icons.eye }}/>
      <span>
        if display.shows_marks { "Hide marks" } else { "Show marks" }
      </span>
    </button>
    <button class="ghost" on.click={run(:open_notebook)}>
      <Icon name={icons.notebook_pen}/>
      <span>"Notebook"</span>
    </button>
    <button class="ghost" on.click={run(:open_glazes)}>
      <Icon name={icons.palette}/>
      <span>"Glazes"</span>
    </button>
    <button class="ghost" on.click={run(:open_help)}>
      <Icon name={icons.circle_question_mark}/>
      <span>"How it works"</span>
    </button>
  </header>
}
