// The mirrors and turns that are worth trying on a pattern.
import ./combining { slides_wrap, staying_put_fits }
import ./exact { at }
import ./grid { Grid, Turn, axis }
import ./mark { Mark }
import ./pattern { Pattern }
import ./point { Point, cell, origin, point }
import ./sameness

// Every mirror and turn in a block. The finest turns come first, and so do the pins that are
// nearest to the origin, which is the middle of the board.
pub fn all(grid: Grid) -> List<Mark> {
  claim every mark in result { is_candidate(mark, grid) }
  claim every mark: Mark {
    if is_candidate(mark, grid) { result.has(mark) }
  }

  claim is_finest_first(result)

  pins = central_pins(grid)
  mirrors_through(pins, grid) + turns_about(pins)
}

pub spec fn is_candidate(mark: Mark, grid: Grid) -> Bool {
  match mark {
    :mirror(pin, slope) => is_central_pin(pin, grid) and axis(grid, slope) is not none
    :turn(pin, _) => is_central_pin(pin, grid)
    :glide(..) | :repeat(_) => false
  }
}

pub spec fn is_finest_first(marks: [Mark]) -> Bool {
  every j in 0..marks.size {
    every i in 0..j { not is_finer(marks[j], marks[i]) }
  }
}

pub spec fn is_finer(mark: Mark, other: Mark) -> Bool {
  (mark, other) is (:turn(_, turn), :turn(_, other_turn)) and turn.order > other_turn.order
}

// The nine cells round the origin cover a block between them.
pub spec fn is_central_pin(place: Point, grid: Grid) -> Bool {
  grid.is_pin(place) and -cell <= place.x < 2 * cell and -cell <= place.y < 2 * cell
}

pub fn central_pins(grid: Grid) -> List<Point> {
  claim every pin in result { is_central_pin(pin, grid) }
  claim every pin: Point {
    if is_central_pin(pin, grid) { result.has(pin) }
  }

  corners = central_cells()
  in_one_cell = grid.pins()
  var pins = corners.flat_map(corner => in_one_cell.map(pin => corner.plus(pin)))
  prove every pin: Point {
    if is_central_pin(pin, grid) { pins.has(pin) }
  } by {
    (x, y) = (pin.x.floor_mod(cell), pin.y.floor_mod(cell))
    prove in_one_cell.has(Point { x, y }) and corners.has(Point { x: pin.x - x, y: pin.y - y })
  }

  pins.sort_by(pin => grid.length_squared(pin))
  pins
}

fn central_cells() -> List<Point> {
  claim every corner: Point {
    result.has(corner) == ([0, -cell, cell].has(corner.x) and [0, -cell, cell].has(corner.y))
  }

  [0, -cell, cell].flat_map(y => [0, -cell, cell].map(x => point(x, y)))
}

fn mirrors_through(pins: [Point], grid: Grid) -> List<Mark> {
  claim every mark: Mark {
    result.has(mark)
      == (mark is :mirror(pin, slope) and pins.has(pin) and axis(grid, slope) is not none)
  }

  grid.slopes().flat_map(slope => pins.map(pin => Mark.mirror(pin, slope)))
}

fn turns_about(pins: [Point]) -> List<Mark> {
  claim every mark: Mark {
    result.has(mark) == (mark is :turn(pin, _) and pins.has(pin))
  }

  claim is_finest_first(result)

  turns_of(:sixth, pins) + turns_of(:quarter, pins) + turns_of(:third, pins) + turns_of(:half, pins)
}

fn turns_of(turn: Turn, pins: [Point]) -> List<Mark> { pins.map(pin => Mark.turn(pin, turn)) }

// The same mirror, glide or turn, moved by whole blocks to the middle of the board.
pub spec fn central(mark: Mark, grid: Grid) -> Mark {
  match mark {
    :mirror(pin, slope) => :mirror(central_place(pin, grid), slope)
    :glide(pin, slope, reach) => :glide(central_place(pin, grid), slope, reach)
    :turn(pin, turn) => :turn(central_place(pin, grid), turn)
    :repeat(_) => mark
  }
}

spec fn central_place(place: Point, grid: Grid) -> Point {
  opaque

  claim if grid.is_pin(place) { is_central_pin(result, grid) }
  claim at(result).minus(at(place)).home(grid) == origin
  claim at(place).minus(at(result)).home(grid) == origin

  side = grid.period()
  Point { x: (place.x + cell).floor_mod(side) - cell, y: (place.y + cell).floor_mod(side) - cell }
}

// A right mirror or turn, on any pin of the wall, is a repeat of a right candidate. A glide is a
// repeat of one on a central pin.
pub proof fn stand_for_every_pin(pattern: Pattern, mark: Mark) {
  require mark.is_pinned(pattern.grid), mark is not :repeat(_)

  spec candidate = central(mark, pattern.grid)
  claim candidate.is_true_of(pattern) == mark.is_true_of(pattern)
  claim if mark.is_true_of(pattern) {
    candidate.says_all_of(mark, pattern) and match candidate {
      :glide(pin, _, _) => is_central_pin(pin, pattern.grid)
      else => is_candidate(candidate, pattern.grid)
    }
  }

  if mark is :mirror(pin, _) | :glide(pin, _, _) | :turn(pin, _) {
    near = at(central_place(pin, pattern.grid))
    (there, back) = (near.minus(at(pin)), at(pin).minus(near))
    staying_put_fits(pattern)
    slides_wrap(pattern, there)
    if mark.is_true_of(pattern) { sameness.repeats_are_right(pattern, mark, candidate, there) }
    if candidate.is_true_of(pattern) {
      sameness.repeats_are_right(pattern, candidate, mark, back)
      sameness.says_all_of_its_repeat(pattern, candidate, mark, back)
    }
  }
}
