// Finds the smallest patch that repeats, from the pattern's slides.
import ./combining { slides_add, slides_reverse, slides_scale, slides_wrap, staying_put_fits }
import ./exact { Place, at }
import ./grid { Grid }
import ./mark { Mark, Patch }
import ./pattern { Pattern }
import ./point { Point, cell, origin, point }
import ./symmetries { are_slides_of }

// The shortest slide, and the shortest in another direction, always make a smallest patch.
pub fn smallest_patch(pattern: Pattern, slides: [Point]) -> Patch {
  proved require are_slides_of(pattern, slides)
  claim Mark.repeat(result).is_true_of(pattern)
  claim every other: Patch {
    if Mark.repeat(other).is_true_of(pattern) { result.exact_area() <= other.exact_area() }
  }

  steps = short_slides(pattern, slides)
  across = steps.first_where(step => step != origin) else panic("a pattern has pieces")
  down = steps.first_where(step => across.cross(step) > 0) else panic("blocks repeat two ways")

  proof short_slides_will_do(pattern, steps, at(across), at(down))
  prove every other: Patch {
    if Mark.repeat(other).is_true_of(pattern) { at(across).cross(at(down)) <= other.exact_area() }
  } by {
    no_patch_is_smaller(pattern, at(across), at(down), at(other.across), at(other.down))
  }

  diagonal = across.plus(down)
  corner = point(diagonal.x / (2 * cell), diagonal.y / (2 * cell)).times(-cell)
  Patch { corner, across, down }
}

// The slides that fit and are within two blocks of the origin, shortest first.
fn short_slides(pattern: Pattern, slides: [Point]) -> List<Point> {
  proved require are_slides_of(pattern, slides)
  claim every step in result { pattern.repeats_by(at(step)) }
  claim has_short_slides(pattern, result)
  claim every j in 0..result.size {
    every i in 0..j { is_no_longer(at(result[i]), at(result[j]), pattern.grid) }
  }

  grid = pattern.grid
  blocks = nearby_blocks(grid)
  var steps = sums(blocks, slides)
  prove every block in blocks {
    every shift in slides { pattern.repeats_by(at(block).plus(at(shift))) }
  } by {
    prove at(block).plus(at(shift)).home(grid) == at(shift).home(grid)
  }

  prove every step: Point {
    if pattern.repeats_by(at(step)) and is_nearby(at(step), grid) { steps.has(step) }
  } by {
    shift = at(step).home(grid)
    prove slides.has(shift) and blocks.has(Point { x: step.x - shift.x, y: step.y - shift.y })
  }

  steps.sort_by(step => (grid.length_squared(step), -step.x, -step.y))
  steps
}

fn sums(blocks: [Point], slides: [Point]) -> List<Point> {
  claim every step in result {
    any block in blocks {
      any shift in slides { at(step) == at(block).plus(at(shift)) }
    }
  }

  claim every block in blocks {
    every shift in slides {
      any step in result { at(step) == at(block).plus(at(shift)) }
    }
  }

  blocks.flat_map(block => slides.map(shift => block.plus(shift)))
}

fn nearby_blocks(grid: Grid) -> List<Point> {
  claim every block: Point {
    result.has(block) == (is_nearby(at(block), grid) and at(block).home(grid) == origin)
  }

  side = grid.period()
  offsets = [-2 * side, -side, 0, side]
  offsets.flat_map(y => offsets.map(x => point(x, y)))
}

spec fn is_nearby(step: Place, grid: Grid) -> Bool {
  reach = 2 * grid.period()
  -reach <= step.x < reach and -reach <= step.y < reach
}

spec fn has_short_slides(pattern: Pattern, steps: [Point]) -> Bool {
  every step: Point {
    if pattern.repeats_by(at(step)) and is_nearby(at(step), pattern.grid) { steps.has(step) }
  }
}

spec fn is_no_longer(step: Place, other: Place, grid: Grid) -> Bool {
  step.length_squared(grid) <= other.length_squared(grid)
}

// Whether `across` is the shortest slide of all, and `down` the shortest that's clockwise from it.
spec fn are_shortest(pattern: Pattern, across: Place, down: Place) -> Bool {
  pattern.repeats_by(across)
    and pattern.repeats_by(down)
    and across.cross(down) > 0
    and every step: Place {
      if pattern.repeats_by(step) { is_no_shorter(step, across, down, pattern.grid) }
    }
}

spec fn is_no_shorter(step: Place, across: Place, down: Place, grid: Grid) -> Bool {
  (step == Place {} or is_no_longer(across, step, grid))
    and (across.cross(step) <= 0 or is_no_longer(down, step, grid))
}

// The block's own sides are slides, and any slide that isn't nearby is longer than they are.
proof fn short_slides_will_do(pattern: Pattern, steps: [Point], across: Place, down: Place) {
  require has_short_slides(pattern, steps)
  require pattern.repeats_by(across), pattern.repeats_by(down), across.cross(down) > 0
  require every step in steps { is_no_shorter(at(step), across, down, pattern.grid) }
  claim are_shortest(pattern, across, down)

  (grid, side) = (pattern.grid, pattern.grid.period())
  block_is_listed(pattern, steps, Point { x: side })
  block_is_listed(pattern, steps, Point { x: -side })
  block_is_listed(pattern, steps, Point { y: side })
  block_is_listed(pattern, steps, Point { y: -side })
  prove across.length_squared(grid) <= side * side
  prove down.length_squared(grid) <= side * side
  prove every step: Place {
    if pattern.repeats_by(step) { is_no_shorter(step, across, down, grid) }
  } by {
    if is_nearby(step, grid) {
      prove steps.has(Point { x: step.x, y: step.y })
    } else {
      far_slides_are_long(step, grid)
    }
  }
}

proof fn block_is_listed(pattern: Pattern, steps: [Point], block: Point) {
  require has_short_slides(pattern, steps)
  require is_nearby(at(block), pattern.grid), at(block).home(pattern.grid) == origin
  claim steps.has(block)
}

proof fn far_slides_are_long(step: Place, grid: Grid) {
  require not is_nearby(step, grid)
  claim step.length_squared(grid) >= grid.period() * grid.period()
}

// Each side of any patch is made of whole steps across and down, so its area is a whole number of
// times theirs.
proof fn no_patch_is_smaller(
  pattern: Pattern,
  across: Place,
  down: Place,
  first: Place,
  second: Place,
) {
  require are_shortest(pattern, across, down)
  require pattern.repeats_by(first), pattern.repeats_by(second), first.cross(second) != 0
  claim across.cross(down) <= max(first.cross(second), -first.cross(second))

  // This goes for both of its sides.
  is_made_of_whole_steps(pattern, across, down, first)
  is_made_of_whole_steps(pattern, across, down, second)
  areas_multiply(
    across,
    down,
    steps_toward(first, across, down),
    steps_toward(second, across, down),
  )
}

proof fn areas_multiply(across: Place, down: Place, first: Place, second: Place) {
  spec area = walk(first, across, down).cross(walk(second, across, down))

  require across.cross(down) > 0, area != 0

  claim across.cross(down) <= max(area, -area)

  prove area == first.cross(second) * across.cross(down)
}

// Where so many steps across, and so many down, lead to.
spec fn walk(counts: Place, across: Place, down: Place) -> Place {
  across.times(counts.x).plus(down.times(counts.y))
}

// The whole numbers of steps across and down that come nearest to a place.
spec fn steps_toward(place: Place, across: Place, down: Place) -> Place {
  require across.cross(down) > 0

  area = across.cross(down)
  Place { x: rounded(place.cross(down), area), y: rounded(across.cross(place), area) }
}

spec fn rounded(amount: Int, divisor: Int) -> Int {
  opaque

  require divisor > 0
  claim -divisor <= 2 * (amount - result * divisor) <= divisor

  (2 * amount + divisor).floor_div(2 * divisor)
}

// What's left of a slide after the nearest whole steps is a slide too, and too short to be any but
// the slide of nothing.
proof fn is_made_of_whole_steps(pattern: Pattern, across: Place, down: Place, step: Place) {
  require are_shortest(pattern, across, down), pattern.repeats_by(step)
  claim step == walk(steps_toward(step, across, down), across, down)

  counts = steps_toward(step, across, down)
  rest = step.minus(walk(counts, across, down))
  rest_is_a_slide(pattern, across, down, step, counts)
  only_nothing_is_within_half(rest, across, down, pattern.grid)
}

proof fn rest_is_a_slide(pattern: Pattern, across: Place, down: Place, step: Place, counts: Place) {
  require pattern.repeats_by(across), pattern.repeats_by(down), pattern.repeats_by(step)
  claim pattern.repeats_by(step.minus(walk(counts, across, down)))

  // The walk is a slide, and so is the way back along it.
  slides_scale(pattern, across, counts.x)
  slides_scale(pattern, down, counts.y)
  slides_add(pattern, across.times(counts.x), down.times(counts.y))
  slides_reverse(pattern, walk(counts, across, down))
}

// Whether it goes no more than half a step across, and half a step down, either way.
spec fn is_within_half(rest: Place, across: Place, down: Place) -> Bool {
  area = across.cross(down)
  -area <= 2 * rest.cross(down) <= area and -area <= 2 * across.cross(rest) <= area
}

// Scaled by the area, `rest` is one diagonal of a parallelogram whose sides go across and down. The
// squares of the diagonals add up to those of the sides, which leaves it shorter than any slide.
proof fn only_nothing_is_within_half(rest: Place, across: Place, down: Place, grid: Grid) {
  require across.cross(down) > 0,
    is_within_half(rest, across, down),
    is_no_longer(across, down, grid)
  require is_no_shorter(rest, across, down, grid), is_no_shorter(rest.times(-1), across, down, grid)
  claim rest == Place {}

  (area, x, y) = (across.cross(down), rest.cross(down), across.cross(rest))
  (wide, tall, left) =
    (across.length_squared(grid), down.length_squared(grid), rest.length_squared(grid))
  other_diagonal = across.times(x).minus(down.times(y))
  lengths_are_positive(across, grid)
  prove rest.times(-1).length_squared(grid) == left
  prove across.cross(rest.times(-1)) == -y
  prove across.cross(other_diagonal) == -y * area
  halves_are_shorter(area, x, y, wide, tall, left, other_diagonal.length_squared(grid))
}

proof fn lengths_are_positive(step: Place, grid: Grid) {
  claim step.length_squared(grid) >= if step == Place {} { 0 } else { 1 }
}

proof fn halves_are_shorter(
  area: Int,
  x: Int,
  y: Int,
  wide: Int,
  tall: Int,
  left: Int,
  other: Int,
) {
  require area > 0, -area <= 2 * x <= area, -area <= 2 * y <= area, 0 < wide <= tall
  require other >= 0, y == 0 or other > 0
  require area * area * left + other == 2 * x * x * wide + 2 * y * y * tall
  claim left < if y == 0 { wide } else { tall }
}
