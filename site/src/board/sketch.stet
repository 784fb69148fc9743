// Turns the places that she points at into a mark. Everything snaps to pins, which lie where the
// bare grid could have a symmetry, so they give nothing away about the glazes.
import ../making/vector { Vector, on_wall }
import ../rules/grid { Grid, Slope, Turn, axis }
import ../rules/mark { Mark, Patch }
import ../rules/point { Point, cell, point }
import ./drawing { half_width }

// Pins keep this far from the board's edge, in cells.
const margin = 0.1

// An outermost pin is the nearest however far out she points. Past this, she's giving a direction.
const pin_reach = 0.45

pub type Tool = mirror | glide | turn(Turn) | repeat

pub fn Tool.draws_line(self) -> Bool { self is :mirror | :glide }

// A mark that's under way, and the pins that it has so far.
pub type Sketch { pub readonly tool: Tool, pub readonly pins: List<Point> = [] }

pub fn Sketch.new(tool: Tool) -> Sketch { Sketch { tool } }

// The mark that pointing here would finish, if there is one.
pub fn Sketch.preview(self, aim: Vector, grid: Grid) -> Mark? {
  pin = nearest_pin(aim, grid)
  match (@tool, @pins[..]) {
    (:turn(turn), _) => :turn(pin, turn)
    (:mirror, [through]) => :mirror(through, try slope_near(try @pull(aim, grid), grid))
    (:glide, [through]) => {
      slope = try slope_near(try @pull(aim, grid), grid)
      reach = reach_near(aim, through, slope, grid)
      if reach == 0 { none } else { :glide(through, slope, reach) }
    }
    (:repeat, [first, second]) => {
      patch = Patch { corner: first, across: second.minus(first), down: pin.minus(second) }
      if patch.area() == 0 { none } else { :repeat(patch) }
    }
    else => none
  }
}

// Whether she's aiming a mirror or a glide along a line that's too far from any of the grid's.
pub fn Sketch.is_astray(self, aim: Vector, grid: Grid) -> Bool {
  @pull(aim, grid) is some(pull) and slope_near(pull, grid) is none
}

// The step from a line's pin to her aim, unless she's pointing at that pin.
fn Sketch.pull(self, aim: Vector, grid: Grid) -> Vector? {
  (:mirror | :glide, [through]) = (@tool, @pins[..]) else return none
  pull = aim - on_wall(through, grid)
  is_on_own_pin = nearest_pin(aim, grid) == through and pull.length() < pin_reach
  if is_on_own_pin { none } else { pull }
}

// Adds a pin, or takes back the last if it's chosen again. It returns the mark once that's whole.
// An aim that makes no line lets go of the line's pin.
pub fn Sketch.place(edit self, aim: Vector, grid: Grid) -> Mark? {
  if @preview(aim, grid) is some(mark) {
    @pins.clear()
    return mark
  }

  pin = nearest_pin(aim, grid)
  if @pins.last() == pin or (@tool.draws_line() and not @pins.is_empty()) {
    _ = @pins.pop()
  } else if @pins.is_empty() or (@tool == :repeat and @pins.size == 1) {
    @pins.push(pin)
  }

  none
}

// A slide ends at the board's pin on its line that's nearest to her aim, or the shorter way in a
// tie. The distances are rounded, so that a tie doesn't hang on a float's last digit.
fn reach_near(aim: Vector, through: Point, slope: Slope, grid: Grid) -> Int {
  along = axis(grid, slope)?.along else panic("an aim snaps to its grid's slopes")
  ends = pins_on_board(grid).filter(pin => along.cross(pin.minus(through)) == 0)
  nearest = ends.min_by(
    pin => (
      (on_wall(pin, grid) - aim).length().round_to(6),
      grid.length_squared(pin.minus(through)),
    )
  )

  step = (nearest else panic("its own pin is on the line")).minus(through)
  if along.x == 0 { step.y / along.y } else { step.x / along.x }
}

// An aim snaps to one of the grid's directions from up to a third of the way to the next.
fn slope_near(pull: Vector, grid: Grid) -> Slope? {
  slopes = grid.slopes()
  limit = 180.0 / F64(slopes.size) / 3.0
  slopes.first_where(slope => degrees_off(pull, slope) <= limit)
}

// It's rounded, so that an aim that's right on the limit doesn't hang on a float's last digit.
fn degrees_off(pull: Vector, slope: Slope) -> F64 {
  off = (pull.degrees() - F64(slope.degrees)).floor_mod(180.0)
  min(off, 180.0 - off).round_to(6)
}

pub fn is_on_board(place: Vector) -> Bool { max(place.x.abs(), place.y.abs()) <= half_width }

const square_pins = lay_pins(:square)
const honeycomb_pins = lay_pins(:honeycomb)

pub fn pins_on_board(grid: Grid) -> [Point] {
  if grid == :square { square_pins } else { honeycomb_pins }
}

fn lay_pins(grid: Grid) -> List<Point> {
  var pins = List<Point>()
  for y in -4..=4 {
    for x in -4..=4 {
      pins += grid.pins().map(pin => pin.plus(point(x, y).times(cell)))
    }
  }

  pins.filter(pin => is_on_board(on_wall(pin, grid) * (half_width / (half_width - margin))))
}

pub fn nearest_pin(aim: Vector, grid: Grid) -> Point {
  nearest = pins_on_board(grid).min_by(pin => (on_wall(pin, grid) - aim).length())
  nearest else panic("the board has pins")
}

// The pin that an arrow key leads to. One that's straight ahead counts as nearer than one aside.
pub fn next_pin(from: Point, direction: Vector, grid: Grid) -> Point {
  ahead = pins_on_board(grid).filter(pin => on_wall(pin.minus(from), grid).dot(direction) > 0.01)
  nearest = ahead.min_by(pin => {
    step = on_wall(pin.minus(from), grid)
    step.length() + 2.0 * step.dot(direction.turned(90.0)).abs()
  })

  nearest else from
}
