// Finds a pattern's glides, and how far the copy has to slide for each.
import ./candidates { is_central_pin }
import ./exact { Place, at }
import ./grid { Axis, Grid, Slope, axis }
import ./mark { Mark, length, line_of }
import ./motion { carrying }
import ./pattern { Pattern }
import ./point { Point }
import ./symmetries { are_shifts_of }

// Whether it's a right glide, its line isn't a mirror, and no shorter slide fits along it.
pub spec fn is_shortest_glide(mark: Mark, pattern: Pattern) -> Bool {
  mark is :glide(pin, slope, reach)
    and axis(pattern.grid, slope) is some(line)
    and reach != 0
    and is_shortest(reach, pattern, line, pin)
}

spec fn is_shortest(reach: Int, pattern: Pattern, line: Axis, pin: Point) -> Bool {
  pattern.glides(line, at(pin), reach) and every other: Int {
    if pattern.glides(line, at(pin), other) { length(reach) <= length(other) }
  }
}

// Whether it's a right glide on a line that isn't a mirror.
pub spec fn is_glide_to_find(mark: Mark, pattern: Pattern) -> Bool {
  mark is :glide(..) and mark.is_true_of(pattern) and not mark.is_along_mirror(pattern)
}

// The shortest glide along each line through the middle pins, if it glides and isn't a mirror.
pub fn shortest_glides(pattern: Pattern) -> List<Mark> {
  require not pattern.pieces.is_empty()
  claim every glide in result {
    is_shortest_glide(glide, pattern) and glide.is_pinned(pattern.grid)
  }

  claim every mark: Mark {
    if is_glide_to_find(mark, pattern)
        and mark is :glide(pin, _, _)
        and is_central_pin(pin, pattern.grid) {
      any glide in result { line_of(glide) == line_of(mark) }
    }
  }

  pins = candidates.central_pins(pattern.grid)
  Slope.all.flat_map(slope => glides_through(pattern, slope, pins))
}

fn glides_through(pattern: Pattern, slope: Slope, pins: [Point]) -> List<Mark> {
  require not pattern.pieces.is_empty()
  claim every glide in result {
    is_shortest_glide(glide, pattern) and glide is :glide(pin, _, _) and pins.has(pin)
  }

  claim every mark: Mark {
    if is_glide_to_find(mark, pattern)
        and mark is :glide(pin, slant, _)
        and slant == slope
        and pins.has(pin) {
      any glide in result { line_of(glide) == line_of(mark) }
    }
  }

  line = axis(pattern.grid, slope) else return []
  shifts = symmetries.shifts(pattern, line.flip)
  var glides = List<Mark>()
  for i, pin in pins {
    invariant every tried in pins[..i] {
      pattern.glides(line, at(tried), 0)
        or (every reach: Int { not pattern.glides(line, at(tried), reach) })
        or any glide in glides { line_of(glide) == some((tried, slope)) }
    }

    reach = shortest_slide(pattern, slope, line, pin, shifts) else continue
    if reach != 0 { glides.push(:glide(pin, slope, reach)) }
  }

  glides
}

// It's in the line's own steps, and is 0 for a mirror. Only one short slide could lead to each of
// the shifts that fit after the flip, so only those need trying.
fn shortest_slide(pattern: Pattern, slope: Slope, line: Axis, pin: Point, shifts: [Point]) -> Int? {
  proved require axis(pattern.grid, slope) == line, are_shifts_of(pattern, line.flip, shifts)
  claim if result is some(reach) {
    is_shortest(reach, pattern, line, pin)
  } else {
    every reach: Int { not pattern.glides(line, at(pin), reach) }
  }

  grid = pattern.grid
  flipped = carrying(line.flip, pin, pin).shift
  tries = shifts.map(shift => reach_toward(shift.minus(flipped), line, grid))
  fitting = tries.filter(reach => fits_along(pattern, line, pin, reach, shifts))

  prove every reach: Int {
    if pattern.glides(line, at(pin), reach) { fitting.has(shortened(reach, grid)) }
  } by {
    end = at(flipped).plus(at(line.along).times(reach)).home(grid)
    whole_blocks_drop_out(grid, slope, line, at(flipped), reach)
    prove shifts.has(end)
    prove tries.has(shortened(reach, grid))
    prove pattern.glides(line, at(pin), shortened(reach, grid))
  }

  fitting.min_by(reach => reach.abs())
}

fn fits_along(pattern: Pattern, line: Axis, pin: Point, reach: Int, shifts: [Point]) -> Bool {
  claim if are_shifts_of(pattern, line.flip, shifts) {
    result == pattern.glides(line, at(pin), reach)
  }

  shifts.has(pattern.grid.wrap(carrying(line.flip, pin, pin.plus(line.along.times(reach))).shift))
}

// The fewest steps along the line that could make up this gap, apart from whole blocks.
fn reach_toward(gap: Point, line: Axis, grid: Grid) -> Int {
  claim result == shortened(steps_in(at(gap), line), grid)

  steps = if line.along.x is 1 | -1 { gap.x * line.along.x } else { gap.y * line.along.y }
  forward = steps.floor_mod(grid.period())
  if 2 * forward <= grid.period() { forward } else { forward - grid.period() }
}

// Every line's step goes just 1 along one of the grid's axes.
spec fn steps_in(gap: Place, line: Axis) -> Int {
  if line.along.x is 1 | -1 { gap.x * line.along.x } else { gap.y * line.along.y }
}

spec fn shortened(reach: Int, grid: Grid) -> Int {
  claim length(result) <= length(reach)

  forward = reach.floor_mod(grid.period())
  if 2 * forward <= grid.period() { forward } else { forward - grid.period() }
}

// A slide ends at the same place in the block once it's shortened, and that place tells its length.
proof fn whole_blocks_drop_out(grid: Grid, slope: Slope, line: Axis, start: Place, reach: Int) {
  require axis(grid, slope) == line

  spec end = start.plus(at(line.along).times(reach)).home(grid)
  claim start.plus(at(line.along).times(shortened(reach, grid))).home(grid) == end
  claim shortened(steps_in(at(end).minus(start), line), grid) == shortened(reach, grid)
}

// Whether the pattern has any mirror or glide.
pub fn has_flip(pattern: Pattern) -> Bool {
  claim if not result and not pattern.pieces.is_empty() {
    every mark: Mark {
      if mark is :glide(..) { not mark.is_true_of(pattern) }
    }
  }

  Slope.all.any(slope => not shifts_after(pattern, slope).is_empty())
}

// Whether every mirror and glide of the first pattern fits the second too.
pub fn keeps_flips(first: Pattern, second: Pattern) -> Bool {
  claim if result
      and first.grid == second.grid
      and not first.pieces.is_empty()
      and not second.pieces.is_empty() {
    every mark: Mark {
      if mark is :glide(..) and mark.is_true_of(first) { mark.is_true_of(second) }
    }
  }

  Slope.all.all(slope => {
    kept = shifts_after(second, slope)
    shifts_after(first, slope).all(shift => kept.has(shift))
  })
}

fn shifts_after(pattern: Pattern, slope: Slope) -> List<Point> {
  claim if axis(pattern.grid, slope) is some(line) and not pattern.pieces.is_empty() {
    are_shifts_of(pattern, line.flip, result)
  }

  line = axis(pattern.grid, slope) else return []
  symmetries.shifts(pattern, line.flip)
}
