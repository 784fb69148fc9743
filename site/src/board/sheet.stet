// The transparent copy, and the pieces where it fails to fit.
import ../rules/mark { Mark }
import ../state/trial
import ./drawing { Area, coordinates, edge, scale, whole_board }
import ./tiles { Tiles }
import ./tracing

pub view Sheet(mark: Mark) {
  live middle = tracing.center(mark, trial.wall)
  live legs = tracing.legs(mark, trial.wall)
  live area = Area { center: @middle, half_width: tracing.radius }
  live radius = tracing.radius * scale

  <g
    class="sheet"
    class.lifted={not trial.is_copy_shown}
    transform={tracing.transform(mark, @middle, @legs, trial.progress / 100.0)}
  >
    <clipPath id="disk">
      <circle cx={@middle.x * scale} cy={@middle.y * scale} r={@radius}/>
    </clipPath>
    <circle class="paper" cx={@middle.x * scale} cy={@middle.y * scale} r={@radius}/>
    <g class="tracing" clip-path="url(#disk)"><Tiles pattern={trial.wall} area={@area}/></g>
    <g class="rim" transform="translate({coordinates(@middle)})">
      <circle class="shadow" r={@radius}/>
      <circle r={@radius}/>
      // The tab is lopsided, so that it shows a flip as well as a turn.
      <path transform="rotate(22) translate(0 {-@radius})" d="M-26 2V-34L44 4Z"/>
    </g>
  </g>
}

// Dims the wall, apart from the pieces that something else has landed on.
pub view Misfits() {
  live path = drawing.outlines(trial.wall, trial.mismatch?.spots else [], whole_board)

  if not @path.is_empty() and trial.is_copy_shown and trial.progress == 100.0 {
    <g class="misfits">
      <path class="veil" d="M{-edge} {-edge}H{edge}V{edge}H{-edge}Z{@path}"/>
      <path class="ring" d={@path}/>
    </g>
  }
}
