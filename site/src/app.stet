import widgets/dialog
import ./board/board { Board }
import ./panel/panel { Panel }

view Page() {
  <div class="workshop">
    <header class="masthead">
      <img src="/star.svg" alt=""/>
      <h1>"Zellige " <small>"Finding a pattern's symmetries"</small></h1>
    </header>
    <main>
      <Board/>
      <Panel/>
    </main>
    <dialog.ConfirmDialog/>
  </div>
}
