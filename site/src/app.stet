import ./board/board { Board }
import ./workshop

view Page() {
  <div class="workshop">
    <header class="masthead">
      <img src="/star.svg" alt=""/>
      <h1>"Zellige " <small>"Finding a pattern's symmetries"</small></h1>
    </header>
    <main>
      <Board/>
      <div class="panel"><h2>{workshop.puzzle.design_name}</h2></div>
    </main>
  </div>
}
