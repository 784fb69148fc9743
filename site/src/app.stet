import icons { Icon }
import widgets/dialog
import ./board/board { Board }
import ./panel/panel { Panel }
import ./state/hand

view Page() {
  <div class="workshop">
    <header class="masthead">
      <img src="/star.svg" alt=""/>
      <h1>"Zellige " <small>"Finding a pattern's symmetries"</small></h1>
      <button class="ghost" on.click={hand.toggle_marks()}>
        <Icon name={if hand.shows_marks { icons.eye_off } else { icons.eye }}/>
        <span>
          if hand.shows_marks { "Hide marks" } else { "Show marks" }
        </span>
      </button>
    </header>
    <main>
      <Board/>
      <Panel/>
    </main>
    <dialog.ConfirmDialog/>
  </div>
}
