// Finds how far a copy has to slide along a line, once it's been flipped over it.
import ./candidates
import ./exact { at }
import ./grid { Axis, Grid, Slope, axis }
import ./mark { Mark }
import ./motion { Motion, carrying }
import ./pattern { Pattern }
import ./point { Point }
import ./symmetries

// The shortest glide along each line through the middle pins, if it glides and isn't a mirror.
pub fn shortest_glides(pattern: Pattern) -> List<Mark> {
  pins = candidates.central_pins(pattern.grid)
  pattern.grid.slopes().flat_map(slope => glides_through(pattern, slope, pins))
}

fn glides_through(pattern: Pattern, slope: Slope, pins: [Point]) -> List<Mark> {
  var glides = List<Mark>()
  for i, shortest in shortest_slides(pattern, slope, pins) {
    if shortest is some(reach) and reach != 0 { glides.push(:glide(pins[i], slope, reach)) }
  }

  glides
}

// Whether the pattern has any mirror or glide.
pub fn has_flip(pattern: Pattern) -> Bool { not flips(pattern).is_empty() }

// Whether every mirror and glide of the first pattern fits the second too.
pub fn keeps_flips(first: Pattern, second: Pattern) -> Bool {
  flips(first).all(motion => second.fits(motion))
}

// The motions of all its mirrors and glides, with one for those that differ by whole blocks.
fn flips(pattern: Pattern) -> List<Motion> {
  Slope.all.filter_map(slope => axis(pattern.grid, slope)?.flip).flat_map(facing => {
    symmetries.shifts(pattern, facing).map(shift => Motion { facing, shift })
  })
}

// For each of these pins, the shortest slide that fits along the line through it, in the line's own
// steps. It's 0 for a mirror, and none if no slide fits.
fn shortest_slides(pattern: Pattern, slope: Slope, pins: [Point]) -> List<Int?> {
  line = axis(pattern.grid, slope) else return pins.map(_ => none)
  shifts = symmetries.shifts(pattern, line.flip)
  pins.map(pin => shortest_slide(pattern.grid, line, pin, shifts))
}

// `shifts` are those that fit after the line's flip. Only one short slide could lead to each.
fn shortest_slide(grid: Grid, line: Axis, pin: Point, shifts: [Point]) -> Int? {
  flipped = carrying(line.flip, pin, pin).shift
  shifts
    .map(shift => reach_toward(shift.minus(flipped), line, grid))
    .filter(reach => shifts.has(grid.wrap(flipped.plus(line.along.times(reach)))))
    .min_by(reach => reach.abs())
}

// The fewest steps along the line that could make up this gap, apart from whole blocks. Every
// line's step goes just 1 along one of the grid's axes.
fn reach_toward(gap: Point, line: Axis, grid: Grid) -> Int {
  steps = if line.along.x is 1 | -1 { gap.x * line.along.x } else { gap.y * line.along.y }
  forward = steps.floor_mod(grid.period())
  if 2 * forward <= grid.period() { forward } else { forward - grid.period() }
}
