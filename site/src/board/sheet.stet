// The transparent copy, and the pieces where it fails to fit.
import ../rules/mark { Mark }
import ../rules/pattern { Pattern }
import ../rules/point { Point }
import ../state/glazes
import ../state/trial
import ./drawing { Area, coordinates, edge, inlay_glaze, scale, shape_at }
import ./edged { Edged }
import ./tiles { Tiles }
import ./tracing { Clash }

pub view Sheet(mark: Mark) {
  live middle = tracing.center(mark, trial.wall)
  live legs = tracing.legs(mark, trial.wall)
  live area = Area { center: @middle, half_width: tracing.radius }
  live radius = tracing.radius * scale

  <g
    class="sheet"
    class.lifted={not trial.is_copy_shown}
    transform={tracing.transform(mark, @middle, @legs, trial.progress / 100.0)}
  >
    <clipPath id="disk">
      <circle cx={@middle.x * scale} cy={@middle.y * scale} r={@radius}/>
    </clipPath>
    <circle class="paper" cx={@middle.x * scale} cy={@middle.y * scale} r={@radius}/>
    <g class="tracing" clip-path="url(#disk)"><Tiles pattern={trial.wall} area={@area}/></g>
    <g class="rim" transform="translate({coordinates(@middle)})">
      <circle class="shadow" r={@radius}/>
      <circle r={@radius}/>
      // The tab is lopsided, so that it shows a flip as well as a turn.
      <path transform="rotate(22) translate(0 {-@radius})" d="M-26 2V-34L44 4Z"/>
    </g>
  </g>
}

// Fades the board, apart from the pieces that the wrong thing has landed on.
pub view Clashes(clashes: List<Clash>) {
  live rings = clashes.map(clash => ring(clash.spot, trial.wall)).join("")

  <g class="clashes">
    <rect class="veil" x={-edge} y={-edge} width={2.0 * edge} height={2.0 * edge}/>
    for i, clash in clashes key i { <ClashingPiece clash={clash}/> }
    <Edged class="rings" path={@rings}/>
  </g>
}

fn ring(spot: Point, wall: Pattern) -> Text {
  piece = wall.piece_at(spot) else panic("a clash is on a piece")
  shape_at(piece.outline, spot, wall.grid)
}

// Two pieces that are laid one on the other only look muddy. So the wall's is drawn plainly, with
// a spot of the copy's glaze on it, or a dashed outline of the copy's inlay.
view ClashingPiece(clash: Clash) {
  below = trial.wall.piece_at(clash.spot) else return
  (spot, grid, palette) = (clash.spot, trial.wall.grid, glazes.palette)

  <path
    class="below"
    d={shape_at(below.outline, spot, grid)}
    fill={palette.shade(below.glaze).color}
  />
  match clash.fault {
    :color(above, _) => <path
      class="above"
      d={shape_at(below.outline, spot, grid, size: 0.5)}
      fill={palette.shade(above).color}
    />
    :detail(above) => {
      <path
        class="inlay"
        d={shape_at(below.inlay, spot, grid)}
        fill={palette.shade(inlay_glaze(below.glaze)).color}
      />
      <Edged class="traced-inlay" path={shape_at(above, spot, grid)}/>
    }
    else => {}
  }
}
