// The column beside the board.
import ../state/workshop
import ./tools { Tools }

pub view Panel() {
  <div class="panel">
    <header>
      <h2>{workshop.puzzle.design_name}</h2>
      <p class="points">{workshop.round.points().with_noun("point", "points")}</p>
    </header>
    <Tools/>
  </div>
}
