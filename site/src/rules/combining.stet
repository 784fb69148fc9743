// Lemmas about how a pattern's symmetries combine to make others.
import ./exact { Place, at }
import ./grid { Axis, Grid, Slope, axis }
import ./mark { Mark }
import ./motion { Facing, matrix, unturned }
import ./pattern { Pattern }
import ./piece { Piece, corner_after, is_edge, is_same_shape }
import ./point { Point }

// Whether one facing and then another come to the same as `both`.
spec fn add_up(first: Facing, second: Facing, both: Facing) -> Bool {
  every step: Place { step.faced(first).faced(second) == step.faced(both) }
}

proof fn shapes_chain(
  a: [Point],
  b: [Point],
  c: [Point],
  first: Facing,
  second: Facing,
  both: Facing,
) {
  require add_up(first, second, both), is_same_shape(a, b, first), is_same_shape(b, c, second)
  claim is_same_shape(a, c, both)
}

proof fn pieces_chain(a: Piece, b: Piece, c: Piece, first: Facing, second: Facing, both: Facing) {
  require add_up(first, second, both), a.is_like(b, first), b.is_like(c, second)
  claim a.is_like(c, both)

  // The outline and the inlay each chain by themselves.
  shapes_chain(a.outline, b.outline, c.outline, first, second, both)
  shapes_chain(a.inlay, b.inlay, c.inlay, first, second, both)
}

// One symmetry and then another make a symmetry.
proof fn symmetries_chain(
  pattern: Pattern,
  first: Facing,
  shift: Place,
  second: Facing,
  next_shift: Place,
  both: Facing,
) {
  require add_up(first, second, both)
  require pattern.has_symmetry(first, shift), pattern.has_symmetry(second, next_shift)

  spec total = shift.faced(second).plus(next_shift)
  claim pattern.has_symmetry(both, total)

  prove every start: Place {
    pattern.is_like_at(start, start.faced(both).plus(total), both)
  } by {
    middle = start.faced(first).plus(shift)
    end = middle.faced(second).plus(next_shift)
    places_chain(pattern, start, middle, end, first, second, both)
  }
}

proof fn places_chain(
  pattern: Pattern,
  start: Place,
  middle: Place,
  end: Place,
  first: Facing,
  second: Facing,
  both: Facing,
) {
  require add_up(first, second, both)
  require pattern.is_like_at(start, middle, first), pattern.is_like_at(middle, end, second)
  claim pattern.is_like_at(start, end, both)

  if pattern.pieces.get(start.home(pattern.grid)) is some(a)
      and pattern.pieces.get(middle.home(pattern.grid)) is some(b)
      and pattern.pieces.get(end.home(pattern.grid)) is some(c) {
    pieces_chain(a, b, c, first, second, both)
  }
}

// Whole blocks make no difference to whether a shift fits.
pub proof fn shifts_wrap(pattern: Pattern, facing: Facing, shift: Place) {
  spec home = at(shift.home(pattern.grid))
  claim pattern.has_symmetry(facing, shift) == pattern.has_symmetry(facing, home)

  prove every place: Place {
    place.faced(facing).plus(shift).home(pattern.grid)
      == place.faced(facing).plus(home).home(pattern.grid)
  }
}

pub proof fn slides_wrap(pattern: Pattern, step: Place) {
  claim pattern.repeats_by(step) == pattern.repeats_by(at(step.home(pattern.grid)))

  shifts_wrap(pattern, unturned, step)
}

pub proof fn staying_put_fits(pattern: Pattern) { claim pattern.repeats_by(Place {}) }

pub proof fn slides_add(pattern: Pattern, step: Place, other: Place) {
  require pattern.repeats_by(step), pattern.repeats_by(other)
  claim pattern.repeats_by(step.plus(other))

  symmetries_chain(pattern, unturned, step, unturned, other, unturned)
}

proof fn slides_go_on(pattern: Pattern, step: Place, count: Int) {
  require pattern.repeats_by(step), count >= 0
  decreases count
  claim pattern.repeats_by(step.times(count))

  if count > 0 {
    slides_go_on(pattern, step, count - 1)
    slides_add(pattern, step.times(count - 1), step)
  }
}

// To go back one step, go forward until one more would make whole blocks.
pub proof fn slides_reverse(pattern: Pattern, step: Place) {
  require pattern.repeats_by(step)
  claim pattern.repeats_by(step.times(-1))

  forward = step.times(pattern.grid.period() - 1)
  slides_go_on(pattern, step, pattern.grid.period() - 1)
  prove forward.home(pattern.grid) == step.times(-1).home(pattern.grid)
  slides_wrap(pattern, forward)
}

pub proof fn slides_scale(pattern: Pattern, step: Place, count: Int) {
  require pattern.repeats_by(step)
  claim pattern.repeats_by(step.times(count))

  if count >= 0 {
    slides_go_on(pattern, step, count)
  } else {
    // Go as far forward, and then reverse that.
    slides_go_on(pattern, step, -count)
    slides_reverse(pattern, step.times(-count))
  }
}

// A symmetry that fits in one repeat fits in another: slide back, make it, and slide forward again.
proof fn symmetries_repeat(pattern: Pattern, facing: Facing, shift: Place, step: Place) {
  require pattern.has_symmetry(facing, shift), pattern.repeats_by(step)
  claim pattern.has_symmetry(facing, shift.plus(step).minus(step.faced(facing)))

  back = step.times(-1)
  slides_reverse(pattern, step)
  symmetries_chain(pattern, unturned, back, facing, shift, facing)
  symmetries_chain(pattern, facing, back.faced(facing).plus(shift), unturned, step, facing)
}

pub proof fn pivots_repeat(pattern: Pattern, facing: Facing, pin: Place, step: Place) {
  require pattern.pivots(facing, pin), pattern.repeats_by(step)
  claim pattern.pivots(facing, pin.plus(step))

  symmetries_repeat(pattern, facing, pin.minus(pin.faced(facing)), step)
}

pub proof fn glides_repeat(pattern: Pattern, line: Axis, pin: Place, reach: Int, step: Place) {
  require pattern.glides(line, pin, reach), pattern.repeats_by(step)
  claim pattern.glides(line, pin.plus(step), reach)

  shift = pin.minus(pin.faced(line.flip)).plus(at(line.along).times(reach))
  symmetries_repeat(pattern, line.flip, shift, step)
}

// A line that glides is a mirror exactly when the glide's slide fits by itself.
pub proof fn slides_undo_glides(
  pattern: Pattern,
  slope: Slope,
  line: Axis,
  pin: Place,
  reach: Int,
) {
  require axis(pattern.grid, slope) == line, pattern.glides(line, pin, reach)

  spec step = at(line.along).times(reach)
  claim pattern.pivots(line.flip, pin) == pattern.repeats_by(step)

  flipped = pin.minus(pin.faced(line.flip))
  if pattern.pivots(line.flip, pin) {
    symmetries_chain(pattern, line.flip, flipped, line.flip, flipped.plus(step), unturned)
  }

  if pattern.repeats_by(step) {
    slides_reverse(pattern, step)
    symmetries_chain(pattern, line.flip, flipped.plus(step), unturned, step.times(-1), line.flip)
  }
}

// A center that has both a half turn and a third turn has a sixth.
pub proof fn turns_share_a_finest(pattern: Pattern, center: Point) {
  spec half = Mark.turn(center, :half).is_true_of(pattern)
  spec third = Mark.turn(center, :third).is_true_of(pattern)
  claim if half and third { Mark.turn(center, :sixth).is_true_of(pattern) }

  if not (half and third) { return }
  pin = at(center)
  (by_half, by_third) = (matrix(-1, 0, 0, -1), matrix(-1, -1, 1, 0))
  (by_two_thirds, by_sixth) = (matrix(0, 1, -1, -1), matrix(0, -1, 1, 1))

  // Two thirds and a half go a sixth past the full circle.
  pivots_chain(pattern, pin, by_third, by_third, by_two_thirds)
  pivots_chain(pattern, pin, by_two_thirds, by_half, by_sixth)
}

proof fn pivots_chain(pattern: Pattern, pin: Place, first: Facing, second: Facing, both: Facing) {
  require add_up(first, second, both), pattern.pivots(first, pin), pattern.pivots(second, pin)
  claim pattern.pivots(both, pin)

  (shift, next_shift) = (pin.minus(pin.faced(first)), pin.minus(pin.faced(second)))
  symmetries_chain(pattern, first, shift, second, next_shift, both)
}
