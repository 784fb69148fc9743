// Cuts a design into pieces.
import ../rules/motion { Motion }
import ../rules/pattern { Pattern }
import ../rules/piece { Piece }
import ../rules/point { Point }
import ./design { Design, Frame }
import ./vector { Vector, polar }

// The ground lies between the figures. A ring's depth counts inward from the figure's tips.
pub type Role = ground | ring(depth: Int) | heart

// All the pieces in a block that are cut from one template.
pub data Family { role: Role, spots: List<Point> }

// A design before it's glazed, when it has every symmetry that its grid allows.
pub data Blank { pattern: Pattern, families: List<Family> }

// A frame in its place, with one of its corners in the direction `toward`.
type Placed { frame: Frame, center: Vector, apothem: F64, toward: F64 }

pub fn cut(design: Design) -> Blank {
  frames = place_frames(design)
  var blank = Blank { pattern: Pattern(design.grid), families: [] }
  blank.add(:ground, frames.flat_map(placed => placed.ground_corners()))
  for placed in frames {
    for depth in 0..placed.ring_count() {
      for i in 0..placed.frame.sides { blank.add(:ring(depth), placed.kite(depth, i)) }
    }

    blank.add(:heart, placed.heart())
  }

  blank
}

// Lays a piece wherever the grid's symmetries carry it, unless an earlier piece has done that.
fn Blank.add(edit self, role: Role, corners: [Vector]) {
  grid = @pattern.grid
  var total = Vector {}
  for corner in corners { total += corner }
  center = (total / F64(corners.size)).rounded(grid)
  if @pattern.piece_at(center) is not none { return }

  piece = Piece {
    outline: corners.map(corner => corner.rounded(grid).minus(center)),
    glaze: :ivory,
  }

  var spots = Set<Point>()
  for facing in grid.facings() {
    for shift in grid.cells() {
      spot = grid.wrap(Motion { facing, shift }.apply(center))
      @pattern.lay(spot, piece.faced(facing))
      spots.add(spot)
    }
  }

  @families.push(Family { role, spots: spots.keys() })
}

// Walks round the corner where the frames meet.
fn place_frames(design: Design) -> List<Placed> {
  first = design.frames[0]
  corner = polar(radius(first, design.edge), first.step())
  var heading = corner.degrees() + 90.0 + first.step()
  var frames = List<Placed>()
  for frame in design.frames {
    half_corner = 90.0 - frame.step()
    heading += half_corner
    center = corner + polar(radius(frame, design.edge), heading)
    apothem = design.edge / 2.0 / tan(frame.step())
    frames.push(Placed { frame, center, apothem, toward: heading + 180.0 })
    heading += half_corner
  }

  frames
}

fn radius(frame: Frame, edge: F64) -> F64 { edge / 2.0 / sin(frame.step()) }

fn Placed.ring_count(self) -> Int {
  match @frame.figure {
    :star(_, rings) => rings
    :rosette => 2
  }
}

// Half the width of a rosette's petal, which makes the petal's four outer edges equal.
fn Placed.petal_width(self) -> F64 {
  step = @frame.step()
  @apothem / (1.0 / cos(step) + tan(step) + 1.0 / tan(step))
}

// Where the figure's lines cross, some steps round from the corner. Its tips are at depth 0.
fn Placed.crossing(self, depth: Int, steps: Int) -> Vector {
  swept = F64(depth) * @frame.step()
  distance = match @frame.figure {
    :star(angle, _) => @apothem * cos(angle) / cos(angle - swept)
    :rosette if depth == 0 => @apothem
    :rosette => @petal_width() / sin(swept)
  }

  @center + polar(distance, @toward + F64(steps) * @frame.step())
}

// A rosette's petal bends once on each side of its tip, and a star's point doesn't.
fn Placed.shoulders(self, steps: Int, side: F64) -> List<Vector> {
  if @frame.figure is not :rosette { return [] }
  width = @petal_width()
  shoulder = Vector { x: @apothem - width * tan(@frame.step()), y: side * width }
  [@center + shoulder.turned(@toward + F64(steps) * @frame.step())]
}

fn Placed.kite(self, depth: Int, index: Int) -> List<Vector> {
  steps = 2 * index + depth + 1
  tip = @crossing(depth, steps)
  base: List<Vector> = [
    @crossing(depth + 1, steps + 1),
    @crossing(depth + 2, steps),
    @crossing(depth + 1, steps - 1),
  ]

  if depth > 0 { return [tip] + base }
  [tip] + @shoulders(steps, 1.0) + base + @shoulders(steps, -1.0)
}

fn Placed.heart(self) -> List<Vector> {
  depth = @ring_count()
  List.filled_by(2 * @frame.sides, i => @crossing(depth + i % 2, i + depth + 1))
}

// This frame's share of the outline of the piece at the corner.
fn Placed.ground_corners(self) -> List<Vector> {
  [@crossing(0, 1)] + @shoulders(1, -1.0) + [@crossing(1, 0)] + @shoulders(-1, 1.0)
}

fn sin(degrees: F64) -> F64 { degrees.to_radians().sin() }
fn cos(degrees: F64) -> F64 { degrees.to_radians().cos() }
fn tan(degrees: F64) -> F64 { degrees.to_radians().tan() }
