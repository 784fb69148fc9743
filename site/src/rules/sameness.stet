// Lemmas about when two marks are the same find, or the same claim.
import ./combining {
  glides_repeat, pivots_repeat, slides_add, slides_reverse, slides_wrap, staying_put_fits,
}
import ./exact { Place, at }
import ./grid { Axis, Grid, Slope, axis, turning }
import ./mark { Mark, is_same_line, length, line_of }
import ./pattern { Pattern }
import ./point { Point }
import ./symmetries { are_slides_of }

proof fn reaches_by(pattern: Pattern, through: Place, along: Place, step: Place) {
  require pattern.repeats_by(step), along.cross(through.minus(step)) == 0
  claim pattern.reaches_line(through, along)
}

// To tell whether any slide reaches a line, it's enough to try those within one block.
pub proof fn one_block_of_slides_will_do(
  pattern: Pattern,
  slides: [Point],
  slope: Slope,
  line: Axis,
  through: Place,
) {
  require are_slides_of(pattern, slides), axis(pattern.grid, slope) == line

  spec along = at(line.along)
  spec gap = at(through.home(pattern.grid))
  spec period = pattern.grid.period()
  claim pattern.reaches_line(through, along)
    == any shift in slides { along.cross(gap.minus(at(shift))) % period == 0 }

  prove every step: Place {
    if along.cross(through.minus(step)) == 0 {
      along.cross(gap.minus(at(step.home(pattern.grid)))) % period == 0
    }
  } by {
    offsets_wrap(pattern.grid, slope, line, through, step)
  }

  prove every shift in slides {
    if along.cross(gap.minus(at(shift))) % period == 0 { pattern.reaches_line(through, along) }
  } by {
    whole_blocks_close_the_gap(pattern, slope, line, through, at(shift))
  }
}

proof fn offsets_wrap(grid: Grid, slope: Slope, line: Axis, through: Place, step: Place) {
  require axis(grid, slope) == line

  spec gap = at(through.home(grid))
  spec is_whole = at(line.along).cross(through.minus(step)) % grid.period() == 0
  claim is_whole == (at(line.along).cross(gap.minus(step)) % grid.period() == 0)
  claim is_whole == (at(line.along).cross(gap.minus(at(step.home(grid)))) % grid.period() == 0)
}

proof fn whole_blocks_close_the_gap(
  pattern: Pattern,
  slope: Slope,
  line: Axis,
  through: Place,
  step: Place,
) {
  spec offset = at(line.along).cross(through.minus(step))

  require axis(pattern.grid, slope) == line, pattern.repeats_by(step)
  require offset % pattern.grid.period() == 0

  claim pattern.reaches_line(through, at(line.along))

  further = step.plus(
    if line.along.x is 1 | -1 {
      Place { y: offset * line.along.x }
    } else {
      Place { x: -offset * line.along.y }
    }
  )
  prove further.home(pattern.grid) == step.home(pattern.grid)
  prove at(line.along).cross(through.minus(further)) == 0
  slides_wrap(pattern, step)
}

proof fn lines_chain(pattern: Pattern, first: Place, second: Place, along: Place) {
  require pattern.reaches_line(first, along), pattern.reaches_line(second, along)
  claim pattern.reaches_line(first.plus(second), along)

  prove every step: Place {
    every next: Place {
      if pattern.repeats_by(step)
          and along.cross(first.minus(step)) == 0
          and pattern.repeats_by(next)
          and along.cross(second.minus(next)) == 0 {
        pattern.reaches_line(first.plus(second), along)
      }
    }
  } by {
    slides_add(pattern, step, next)
    reaches_by(pattern, first.plus(second), along, step.plus(next))
  }
}

proof fn lines_reverse(pattern: Pattern, through: Place, along: Place) {
  require pattern.reaches_line(through, along)
  claim pattern.reaches_line(through.times(-1), along)

  prove every step: Place {
    if pattern.repeats_by(step) and along.cross(through.minus(step)) == 0 {
      pattern.reaches_line(through.times(-1), along)
    }
  } by {
    slides_reverse(pattern, step)
  }
}

// Two lines that are both repeats of a third are repeats of each other.
pub proof fn lines_meet(pattern: Pattern, a: Point, b: Point, shared: Point, slope: Slope) {
  require is_same_line(a, shared, slope, pattern), is_same_line(b, shared, slope, pattern)
  claim is_same_line(a, b, slope, pattern) and is_same_line(b, a, slope, pattern)

  (from_a, from_b) = (at(shared).minus(at(a)), at(shared).minus(at(b)))
  if axis(pattern.grid, slope) is some(line) {
    lines_reverse(pattern, from_b, at(line.along))
    lines_chain(pattern, from_a, from_b.times(-1), at(line.along))
  } else {
    slides_reverse(pattern, from_b)
    slides_add(pattern, from_a, from_b.times(-1))
  }
}

pub proof fn sharing_chains(pattern: Pattern, first: Mark, middle: Mark, last: Mark) {
  claim if first.shares_line_with(middle, pattern)
      and (middle.shares_line_with(last, pattern) or last.shares_line_with(middle, pattern)) {
    first.shares_line_with(last, pattern)
  }

  if (line_of(first), line_of(middle), line_of(last))
      is (some((a, slope)), some((b, _)), some((c, _))) {
    // The last line is a repeat of the middle one, either way round, and so is the first.
    if is_same_line(b, c, slope, pattern) { lines_meet(pattern, b, c, c, slope) }
    if is_same_line(a, b, slope, pattern) and is_same_line(c, b, slope, pattern) {
      lines_meet(pattern, a, c, b, slope)
    }
  }
}

// A line glides just as its repeats do, wherever it's pinned. A mirror is a glide of no length.
pub proof fn lines_glide_alike(
  pattern: Pattern,
  here: Point,
  there: Point,
  slope: Slope,
  reach: Int,
) {
  require is_same_line(here, there, slope, pattern)
  claim if axis(pattern.grid, slope) is some(line) {
    pattern.glides(line, at(here), reach) == pattern.glides(line, at(there), reach)
  }

  line = axis(pattern.grid, slope) else return
  glides_carry_over(pattern, slope, line, at(here), at(there), reach)
  glides_carry_over(pattern, slope, line, at(there), at(here), reach)
}

proof fn glides_carry_over(
  pattern: Pattern,
  slope: Slope,
  line: Axis,
  here: Place,
  there: Place,
  reach: Int,
) {
  require axis(pattern.grid, slope) == line, pattern.reaches_line(there.minus(here), at(line.along))
  claim if pattern.glides(line, here, reach) { pattern.glides(line, there, reach) }

  if not pattern.glides(line, here, reach) { return }
  prove every step: Place {
    if pattern.repeats_by(step) and at(line.along).cross(there.minus(here).minus(step)) == 0 {
      pattern.glides(line, there, reach)
    }
  } by {
    glides_repeat(pattern, line, here, reach, step)
    pins_on_a_line_flip_alike(pattern.grid, slope, line, here.plus(step), there)
  }
}

proof fn pins_on_a_line_flip_alike(
  grid: Grid,
  slope: Slope,
  line: Axis,
  here: Place,
  there: Place,
) {
  require axis(grid, slope) == line, at(line.along).cross(there.minus(here)) == 0
  claim here.minus(here.faced(line.flip)) == there.minus(there.faced(line.flip))
}

spec fn is_moved(mark: Mark, other: Mark, step: Place) -> Bool {
  match (mark, other) {
    (:mirror(here, slope), :mirror(there, same)) =>
      slope == same and at(there) == at(here).plus(step)
    (:glide(here, slope, reach), :glide(there, same, as_far)) =>
      slope == same and reach == as_far and at(there) == at(here).plus(step)
    (:turn(here, turn), :turn(there, same)) => turn == same and at(there) == at(here).plus(step)
    (:repeat(patch), :repeat(moved)) => patch.across == moved.across and patch.down == moved.down
    else => false
  }
}

// A mark that's right in one repeat is right in all of them.
pub proof fn repeats_are_right(pattern: Pattern, mark: Mark, other: Mark, step: Place) {
  require pattern.repeats_by(step), mark.is_true_of(pattern), is_moved(mark, other, step)
  claim other.is_true_of(pattern)

  if mark is :mirror(pin, slope) and axis(pattern.grid, slope) is some(line) {
    pivots_repeat(pattern, line.flip, at(pin), step)
  }

  if mark is :glide(pin, slope, reach) and axis(pattern.grid, slope) is some(line) {
    glides_repeat(pattern, line, at(pin), reach, step)
  }

  // A turn pivots on its pin just as a flip does.
  if mark is :turn(pin, turn) and turning(pattern.grid, turn) is some(turned) {
    pivots_repeat(pattern, turned, at(pin), step)
  }
}

// A mark says all that its repeats do, and so all that it does itself.
pub proof fn says_all_of_its_repeat(pattern: Pattern, mark: Mark, other: Mark, step: Place) {
  require pattern.repeats_by(step), other.is_true_of(pattern)
  require is_moved(mark, other, step)
  claim mark.says_all_of(other, pattern)
}

pub proof fn says_all_of_itself(pattern: Pattern, mark: Mark) {
  require mark.is_true_of(pattern)
  claim mark.says_all_of(mark, pattern)

  staying_put_fits(pattern)
}

pub proof fn saying_chains(pattern: Pattern, first: Mark, second: Mark, third: Mark) {
  require first.says_all_of(second, pattern), second.says_all_of(third, pattern)
  claim first.says_all_of(third, pattern)

  if (line_of(first), line_of(second), line_of(third))
        is (some((a, slope)), some((b, _)), some((c, _)))
      and axis(pattern.grid, slope) is some(line) {
    lines_chain(pattern, at(b).minus(at(a)), at(c).minus(at(b)), at(line.along))
  }

  if (first, second, third) is (:turn(a, _), :turn(b, _), :turn(c, _)) {
    slides_add(pattern, at(b).minus(at(a)), at(c).minus(at(b)))
  }
}

// If two right marks both say all of a third, then one of them says all of the other.
pub proof fn overlaps_nest(pattern: Pattern, first: Mark, second: Mark, shared: Mark) {
  require first.is_true_of(pattern), second.is_true_of(pattern)
  require first.says_all_of(shared, pattern), second.says_all_of(shared, pattern)
  claim first.says_all_of(second, pattern) or second.says_all_of(first, pattern)

  if (line_of(first), line_of(second), line_of(shared))
      is (some((a, slope)), some((b, _)), some((c, _))) {
    lines_meet(pattern, a, b, c, slope)
  }

  if (first, second, shared) is (:turn(a, _), :turn(b, _), :turn(c, _)) {
    slides_add(pattern, at(c).minus(at(a)), at(b).minus(at(c)))
    slides_reverse(pattern, at(b).minus(at(a)))
  }
}

// Saying all of another goes both ways, unless the other is a coarser turn, a longer glide or a
// larger patch.
pub proof fn saying_reverses(pattern: Pattern, mark: Mark, other: Mark) {
  require mark.says_all_of(other, pattern)
  claim other.says_all_of(mark, pattern) or match (mark, other) {
    (:turn(_, turn), :turn(_, coarser)) => coarser.order < turn.order
    (:glide(_, _, reach), :glide(_, _, longer)) => length(longer) > length(reach)
    (:repeat(patch), :repeat(larger)) => larger.exact_area() > patch.exact_area()
    else => false
  }

  if (line_of(mark), line_of(other)) is (some((a, slope)), some((b, _)))
      and axis(pattern.grid, slope) is some(line) {
    lines_reverse(pattern, at(b).minus(at(a)), at(line.along))
  }

  if (mark, other) is (:turn(a, _), :turn(b, _)) { slides_reverse(pattern, at(b).minus(at(a))) }
}

pub proof fn same_claim_as_itself(pattern: Pattern, mark: Mark) {
  claim mark.is_same_claim(mark, pattern)

  staying_put_fits(pattern)
}

// Marks fall into separate claims, so the order of her tries makes no difference to the count.
pub proof fn claims_never_overlap(pattern: Pattern, first: Mark, second: Mark, shared: Mark) {
  require first.is_same_claim(shared, pattern), second.is_same_claim(shared, pattern)
  claim first.is_same_claim(second, pattern)

  if (line_of(first), line_of(second), line_of(shared))
      is (some((a, slope)), some((b, _)), some((c, _))) {
    lines_meet(pattern, a, b, c, slope)
  }

  if (first, second, shared) is (:turn(a, _), :turn(b, _), :turn(c, _)) {
    slides_reverse(pattern, at(c).minus(at(b)))
    slides_add(pattern, at(c).minus(at(a)), at(b).minus(at(c)))
  }
}
