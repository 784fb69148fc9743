// The two grids that patterns are laid on, and the flips and turns that each allows.
import json { Json }
import ./exact { Place }
import ./motion { Facing, Motion, matrix, unturned }
import ./point { Point, cell, point }

// The axes of a square grid meet at 90°, and those of a honeycomb at 60°.
pub type Grid = square | honeycomb

// The direction of a mirror's or a glide's line, clockwise from level as it's seen on the screen.
pub table Slope | degrees: Int {
  level         | 0
  gentle_fall   | 30
  falling       | 45
  steep_fall    | 60
  upright       | 90
  steep_rise    | 120
  rising        | 135
  gentle_rise   | 150
}

// A clockwise turn, and how many of it make a full circle.
pub table Turn | order: Int {
  half         | 2
  third        | 3
  quarter      | 4
  sixth        | 6
}

pub Slope is Json
pub Turn is Json

// Every pattern is one block that's laid again and again. This is the block's side.
pub fn Grid.period(self) -> Int {
  if self == :square { 2 * cell } else { 3 * cell }
}

// The matching place in the block at the origin.
pub fn Grid.wrap(self, place: Point) -> Point {
  point(place.x.floor_mod(@period()), place.y.floor_mod(@period()))
}

// The one motion that stands for all those that differ from this by whole blocks.
pub fn Grid.reduce(self, motion: Motion) -> Motion {
  Motion { facing: motion.facing, shift: @wrap(motion.shift) }
}

// The corner of each cell in the block.
pub fn Grid.cells(self) -> List<Point> {
  var corners = List<Point>()
  for y in 0..@period() by cell {
    for x in 0..@period() by cell { corners.push(point(x, y)) }
  }

  corners
}

// There's a pin at every half cell, and on a honeycomb, at the middle of each triangle too.
pub spec fn Grid.is_pin(self, place: Point) -> Bool {
  (x, y) = (place.x.floor_mod(cell), place.y.floor_mod(cell))
  ((x == 0 or x == cell / 2) and (y == 0 or y == cell / 2))
    or (self == :honeycomb and x == y and (x == cell / 3 or x == 2 * cell / 3))
}

// The places in one cell that a mark can be pinned to. They're the centers of the bare grid's
// turns, and each of its mirrors passes through one.
pub fn Grid.pins(self) -> List<Point> {
  claim every place: Point {
    result.has(place) == (@is_pin(place) and 0 <= place.x < cell and 0 <= place.y < cell)
  }

  (half, third) = (cell / 2, cell / 3)
  halves: List<Point> = [point(0, 0), point(half, 0), point(0, half), point(half, half)]
  if self == :square { return halves }
  halves + [point(third, third), point(2 * third, 2 * third)]
}

pub fn Grid.length_squared(self, step: Point) -> Int {
  skew = if self == :honeycomb { step.x * step.y } else { 0 }
  step.x * step.x + skew + step.y * step.y
}

// It's none for a turn that no pattern on this grid can have.
pub table turning(grid: Grid, turn: Turn) -> Facing? {
  _          | :half    => matrix(-1, 0, 0, -1)
  :square    | :quarter => matrix(0, -1, 1, 0)
  :honeycomb | :third   => matrix(-1, -1, 1, 0)
  :honeycomb | :sixth   => matrix(0, -1, 1, 1)
  _          | _        => none
}

// The line of a mirror or a glide: the shortest whole step along it, and the flip across it. A
// glide's slide is counted in those steps.
pub data Axis { along: Point, flip: Facing }

fn axis_of(along: Point, flip: Facing) -> Axis { Axis { along, flip } }

// It's none for a slope at which no pattern on this grid can have a mirror or a glide.
pub table axis(grid: Grid, slope: Slope) -> Axis? {
  :square    | :level       => axis_of(point(1, 0), matrix(1, 0, 0, -1))
  :square    | :falling     => axis_of(point(1, 1), matrix(0, 1, 1, 0))
  :square    | :upright     => axis_of(point(0, 1), matrix(-1, 0, 0, 1))
  :square    | :rising      => axis_of(point(-1, 1), matrix(0, -1, -1, 0))
  :honeycomb | :level       => axis_of(point(1, 0), matrix(1, 1, 0, -1))
  :honeycomb | :gentle_fall => axis_of(point(1, 1), matrix(0, 1, 1, 0))
  :honeycomb | :steep_fall  => axis_of(point(0, 1), matrix(-1, 0, 1, 1))
  :honeycomb | :upright     => axis_of(point(-1, 2), matrix(-1, -1, 0, 1))
  :honeycomb | :steep_rise  => axis_of(point(-1, 1), matrix(0, -1, -1, 0))
  :honeycomb | :gentle_rise => axis_of(point(-2, 1), matrix(1, 0, -1, -1))
  _          | _            => none
}

pub fn Grid.slopes(self) -> List<Slope> { Slope.all.filter(slope => axis(self, slope) is not none) }

// Every way that a copy can face and still lie on the grid.
pub fn Grid.facings(self) -> List<Facing> {
  turns = Turn.all.filter_map(turn => turning(self, turn))
  turns_back = turns.map(turn => Motion { facing: turn }.inverse().facing)
  flips = Slope.all.filter_map(slope => axis(self, slope)?.flip)
  [unturned] + turns + turns_back.filter(back => not turns.has(back)) + flips
}

// A flip leaves its own line where it is, turns the copy over, and stretches nothing.
pub proof fn flips_are_rigid(grid: Grid, slope: Slope, step: Point) {
  claim if axis(grid, slope) is some(line) {
    line.flip.apply(line.along) == line.along
      and line.flip.is_flipped()
      and grid.length_squared(line.flip.apply(step)) == grid.length_squared(step)
  }
}

// A turn keeps the copy face up, and stretches nothing.
pub proof fn turns_are_rigid(grid: Grid, turn: Turn, step: Point) {
  claim if turning(grid, turn) is some(turned) {
    not turned.is_flipped() and grid.length_squared(turned.apply(step)) == grid.length_squared(step)
  }
}

// A turn takes every step clockwise by the part of a circle that its name gives. A grid has just
// the turns that are made of its own angle.
pub proof fn turns_match_their_names(grid: Grid, turn: Turn, step: Place) {
  spec degrees = match turn {
    :half => 180
    :third => 120
    :quarter => 90
    :sixth => 60
  }

  claim turn.order * degrees == 360
  claim (turning(grid, turn) is not none)
    == (degrees % (if grid == :square { 90 } else { 60 }) == 0)
  claim if turning(grid, turn) is some(turned) { step.turns_to(step.faced(turned), degrees, grid) }
}

// A mirror sends a level step round by twice its own slope. A grid has just the slopes that are
// made of half its own angle.
pub proof fn flips_match_their_slopes(grid: Grid, slope: Slope) {
  spec level = Place { x: 1 }
  claim 0 <= slope.degrees < 180
  claim (axis(grid, slope) is not none)
    == (slope.degrees % (if grid == :square { 45 } else { 30 }) == 0)
  claim if axis(grid, slope) is some(line) {
    level.turns_to(level.faced(line.flip), 2 * slope.degrees, grid) and line.along != Point {}
  }
}
