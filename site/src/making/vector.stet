// Ordinary geometry, for designing pieces and for drawing them. No verdict depends on it.
import ../rules/grid { Grid }
import ../rules/point { Point, cell, point }

const row_height = 0.8660254037844386

// A place or a step on the wall. A cell's side is 1, and y points down.
pub data Vector { x: F64 = 0.0, y: F64 = 0.0 }
pub Vector is vector

pub fn polar(length: F64, degrees: F64) -> Vector {
  Vector { x: length * degrees.to_radians().cos(), y: length * degrees.to_radians().sin() }
}

pub fn Vector.length(self) -> F64 { @x.hypot(@y) }
pub fn Vector.degrees(self) -> F64 { @y.atan2(@x).to_degrees() }
pub fn Vector.dot(self, other: Vector) -> F64 { @x * other.x + @y * other.y }
pub fn Vector.turned(self, degrees: F64) -> Vector { polar(@length(), @degrees() + degrees) }

pub fn on_wall(place: Point, grid: Grid) -> Vector {
  (x, y) = (F64(place.x) / F64(cell), F64(place.y) / F64(cell))
  if grid == :square { Vector { x, y } } else { Vector { x: x + y / 2.0, y: y * row_height } }
}

// A point of the grid that's very near. It's chosen in a way that favors none of the grid's
// directions, so a shape that was symmetric before it was rounded is exactly so afterward.
pub fn Vector.rounded(self, grid: Grid) -> Point {
  if grid == :square { return point(whole(@x, cell), whole(@y, cell)) }

  // A honeycomb has three directions. Each is rounded by itself, and they share the error equally.
  row = @y / row_height
  column = @x - row / 2.0
  (x, y, z) = (whole(column, cell / 3), whole(row, cell / 3), whole(-column - row, cell / 3))
  error = x + y + z
  point(3 * x - error, 3 * y - error)
}

fn whole(length: F64, steps: Int) -> Int {
  (length * F64(steps)).round().to_int() else panic("a length on the wall is small")
}
