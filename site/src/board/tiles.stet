import ../rules/pattern { Pattern }
import ../state/glazes
import ./drawing { Area }

// The pieces of a pattern, for the inside of an <svg>.
pub view Tiles(pattern: Pattern, area: Area) {
  live coats = drawing.coats(pattern, area)

  <g class="tiles">
    for i, coat in @coats key i {
      <path d={coat.path} fill={glazes.palette.shade(coat.glaze).color}/>
    }
  </g>
}
