// The small details that can be set into a star.
import ../rules/grid { Grid }
import ../rules/piece { Outline }
import ./vector { Vector, on_wall, polar }

// An inlay with less room than this would be too small to see on a phone.
const least_room = 0.11
const most_room = 0.24

// Every inlay that suits a piece with this outline. There are none for a small piece.
pub fn choices(outline: Outline, grid: Grid) -> List<Outline> {
  room = min(room_in(outline, grid), most_room)
  if room < least_room { return [] }

  (step, arms) = if grid == :square { (45, 4) } else { (30, 6) }
  var shapes: List<List<Vector>> = [pinwheel(2), pinwheel(arms), spikes(arms, 0.45, 0)]
  for degrees in 0..360 by step { shapes.push(arrowhead(degrees)) }
  for degrees in 0..180 by step { shapes.push(spikes(2, 0.42, degrees)) }
  if grid == :honeycomb {
    shapes.push(pinwheel(3))
    for degrees in 0..120 by step { shapes.push(spikes(3, 0.3, degrees)) }
  }

  shapes.map(shape => shape.map(corner => (corner * room * 0.88).rounded(grid)))
}

// The distance from the piece's center to the nearest of its edges.
fn room_in(outline: Outline, grid: Grid) -> F64 {
  var room = 1.0
  for i, corner in outline {
    from = on_wall(corner, grid)
    edge = on_wall(outline[(i + 1) % outline.size], grid) - from
    along = (-from.dot(edge) / edge.dot(edge)).clamp(0.0, 1.0)
    room = min(room, (from + edge * along).length())
  }

  room
}

// It turns, but has no mirror.
fn pinwheel(arms: Int) -> List<Vector> {
  around(arms, 0, [polar(0.3, 0.0), polar(1.0, 0.0), polar(0.75, 42.0 * 4.0 / F64(max(arms, 4)))])
}

fn spikes(count: Int, waist: F64, degrees: Int) -> List<Vector> {
  around(count, degrees, [polar(1.0, 0.0), polar(waist, 180.0 / F64(count))])
}

fn arrowhead(degrees: Int) -> List<Vector> {
  around(1, degrees, [polar(1.0, 0.0), polar(0.95, 138.0), polar(0.3, 180.0), polar(0.95, -138.0)])
}

// Repeats an arm evenly round the center, beginning at some angle.
fn around(count: Int, degrees: Int, arm: [Vector]) -> List<Vector> {
  var corners = List<Vector>()
  for i in 0..count {
    corners += arm.map(corner => corner.turned(F64(degrees + 360 * i / count)))
  }

  corners
}
