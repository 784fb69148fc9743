// The wall of tiles that she works on.
import ../workshop
import ./drawing { edge, whole_board }
import ./tiles { Tiles }

pub view Board() {
  <div class="board">
    <svg class="wall" viewBox="{-edge} {-edge} {2 * edge} {2 * edge}" aria-hidden="true">
      <Tiles pattern={workshop.puzzle.pattern} area={whole_board}/>
    </svg>
  </div>
}
