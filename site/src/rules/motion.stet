// The ways to move a copy of the pattern: turns, flips, slides, and any of those in a row.
import ./exact { at }
import ./point { Point, origin, point }

pub type Unit = Int where -1 <= it <= 1

// Which way a copy faces. It's a matrix that sends (x, y) to (xx x + xy y, yx x + yy y).
pub data Facing { xx: Unit, xy: Unit, yx: Unit, yy: Unit }

pub fn matrix(xx: Unit, xy: Unit, yx: Unit, yy: Unit) -> Facing { Facing { xx, xy, yx, yy } }

pub const unturned = matrix(1, 0, 0, 1)

pub fn Facing.apply(self, step: Point) -> Point {
  claim at(result) == at(step).faced(self)

  point(@xx * step.x + @xy * step.y, @yx * step.x + @yy * step.y)
}

pub fn Facing.is_flipped(self) -> Bool { @xx * @yy - @xy * @yx < 0 }

// A motion gives the copy a new facing about the origin, and then shifts it.
pub data Motion { facing: Facing = unturned, shift: Point = origin }

pub fn slide(shift: Point) -> Motion { Motion { shift } }

// The motion with this facing that carries `from` onto `to`.
pub fn carrying(facing: Facing, from: Point, to: Point) -> Motion {
  claim result.apply(from) == to

  Motion { facing, shift: to.minus(facing.apply(from)) }
}

pub fn Motion.apply(self, place: Point) -> Point { @facing.apply(place).plus(@shift) }

// This motion followed by another. Both must belong to one grid.
pub fn Motion.then(self, next: Motion) -> Motion {
  x_axis = next.facing.apply(@facing.apply(point(1, 0)))
  y_axis = next.facing.apply(@facing.apply(point(0, 1)))
  Motion { facing: matrix(x_axis.x, y_axis.x, x_axis.y, y_axis.y), shift: next.apply(@shift) }
}

pub fn Motion.inverse(self) -> Motion {
  Facing { xx, xy, yx, yy } = @facing
  sign = if @facing.is_flipped() { -1 } else { 1 }
  carrying(matrix(sign * yy, -sign * xy, -sign * yx, sign * xx), @shift, origin)
}
