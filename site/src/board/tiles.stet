import ../rules/pattern { Pattern }
import ../state/glazes
import ./drawing { Area }

// The pieces of a pattern, for the inside of an <svg>.
pub view Tiles(pattern: Pattern, area: Area) {
  live layers = drawing.layers(pattern, area)

  <g class="tiles">
    for i, layer in @layers key i {
      <path d={layer.path} fill={glazes.palette.shade(layer.glaze).color}/>
    }
  </g>
}
