// The transparent copy, and the pieces where it fails to fit.
import ../rules/mark { Mark }
import ../state/trial
import ./drawing { Area, coordinates, edge, outline_at, scale }
import ./tiles { Tiles }
import ./tracing { Clash }

pub view Sheet(mark: Mark) {
  live middle = tracing.center(mark, trial.wall)
  live legs = tracing.legs(mark, trial.wall)
  live area = Area { center: @middle, half_width: tracing.radius }
  live radius = tracing.radius * scale

  <g
    class="sheet"
    class.lifted={not trial.is_copy_shown}
    transform={tracing.transform(mark, @middle, @legs, trial.progress / 100.0)}
  >
    <clipPath id="disk">
      <circle cx={@middle.x * scale} cy={@middle.y * scale} r={@radius}/>
    </clipPath>
    <circle class="paper" cx={@middle.x * scale} cy={@middle.y * scale} r={@radius}/>
    <g class="tracing" clip-path="url(#disk)"><Tiles pattern={trial.wall} area={@area}/></g>
    <g class="rim" transform="translate({coordinates(@middle)})">
      <circle class="shadow" r={@radius}/>
      <circle r={@radius}/>
      // The tab is lopsided, so that it shows a flip as well as a turn.
      <path transform="rotate(22) translate(0 {-@radius})" d="M-26 2V-34L44 4Z"/>
    </g>
  </g>
}

// Two glazes that are laid one on the other only look muddy. So each piece where they clash is
// drawn in its own, with a spot of the copy's in the middle.
pub view Clashes(clashes: List<Clash>) {
  live rings = clashes.map(clash => outline_at(trial.wall, clash.spot)).join("")

  <g class="clashes">
    <path class="veil" d="M{-edge} {-edge}H{edge}V{edge}H{-edge}Z{@rings}"/>
    for i, clash in clashes key i {
      if clash.fault is :color(above, below) {
        <path class="below" d={outline_at(trial.wall, clash.spot)} fill={below.color}/>
        <path class="above" d={outline_at(trial.wall, clash.spot, size: 0.5)} fill={above.color}/>
      }
    }
    <path class="rings" d={@rings}/>
  </g>
}
