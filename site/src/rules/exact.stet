// Geometry for claims to use. Its numbers have no limit, and it shares no sums with the judge.
import ./grid { Grid }
import ./motion { Facing }
import ./point { Point }

// A place or a step on the endless wall.
pub spec data Place { x: Int = 0, y: Int = 0 }

pub spec fn at(point: Point) -> Place { Place { x: point.x, y: point.y } }

pub spec fn Place.plus(self, other: Place) -> Place { Place { x: @x + other.x, y: @y + other.y } }
pub spec fn Place.minus(self, other: Place) -> Place { Place { x: @x - other.x, y: @y - other.y } }
pub spec fn Place.times(self, factor: Int) -> Place { Place { x: @x * factor, y: @y * factor } }

// It's positive if the other step is less than half a turn clockwise from this one.
pub spec fn Place.cross(self, other: Place) -> Int { @x * other.y - @y * other.x }

pub spec fn Place.faced(self, facing: Facing) -> Place {
  Place { x: facing.xx * @x + facing.xy * @y, y: facing.yx * @x + facing.yy * @y }
}

pub spec fn Place.length_squared(self, grid: Grid) -> Int {
  match grid {
    :square => @x * @x + @y * @y
    :honeycomb => @x * @x + @x * @y + @y * @y
  }
}

// The matching place in the block at the origin.
pub spec fn Place.home(self, grid: Grid) -> Point {
  Point { x: @x.floor_mod(grid.period()), y: @y.floor_mod(grid.period()) }
}

// Whether `to` is this step, turned clockwise by so many degrees. By the law of cosines, the gap
// between their tips tells the angle.
pub spec fn Place.turns_to(self, to: Place, degrees: Int, grid: Grid) -> Bool {
  side = @length_squared(grid)
  gap = to.minus(self).length_squared(grid)
  to.length_squared(grid) == side
    and (if degrees < 180 { @cross(to) >= 0 } else { @cross(to) <= 0 })
    and match degrees {
      0 => gap == 0
      60 | 300 => gap == side
      90 | 270 => gap == 2 * side
      120 | 240 => gap == 3 * side
      180 => gap == 4 * side
      else => false
    }
}
