// What the apprentice can claim about a pattern, and when she's right.
import json { Json }
import ./exact { Place, at }
import ./grid { Grid, Slope, Turn, axis, turning }
import ./motion { Facing, Motion, carrying, slide }
import ./pattern { Pattern }
import ./point { Point, origin }

// A parallelogram, which claims that the pattern repeats along each of its two sides.
pub data Patch { corner: Point, across: Point, down: Point }

// A glide flips the copy as a mirror does, and then slides it by `reach` of the line's own steps.
pub type Mark =
  | mirror(through: Point, slope: Slope)
  | turn(center: Point, turn: Turn)
  | repeat(Patch)
  | glide(through: Point, slope: Slope, reach: Int)

pub Patch is Json
pub Mark is Json

pub fn Patch.corners(self) -> List<Point> {
  [@corner, @corner.plus(@across), @corner.plus(@across).plus(@down), @corner.plus(@down)]
}

pub spec fn Patch.exact_area(self) -> Int {
  signed = at(@across).cross(at(@down))
  max(signed, -signed)
}

pub fn Patch.area(self) -> Int {
  claim result == @exact_area()

  @across.cross(@down).abs()
}

pub fn Patch.has_sides_of(self, other: Patch) -> Bool {
  claim result == every step: Place { @has_side(step) == other.has_side(step) }

  // If the patches differ, one of these four sides shows it.
  prove @has_side(at(@across))
    and @has_side(at(@down))
    and other.has_side(at(other.across))
    and other.has_side(at(other.down))

  (is_same_side(@across, other.across) and is_same_side(@down, other.down))
    or (is_same_side(@across, other.down) and is_same_side(@down, other.across))
}

fn is_same_side(side: Point, other: Point) -> Bool { side == other or side == other.times(-1) }

// The step from a glide's pin to the end of its slide. No other mark has one.
pub fn Mark.slide_along(self, grid: Grid) -> Point {
  :glide(_, slope, reach) = self else return origin
  line = axis(grid, slope) else return origin
  line.along.times(reach)
}

// The motions that the mark says are symmetries. It's none if there's no way that they could be: a
// flip or a turn that leaves the grid, or a patch that has no area.
pub fn Mark.motions(self, grid: Grid) -> List<Motion>? {
  match self {
    :mirror(through, slope) => [carrying(try axis(grid, slope)?.flip, through, through)]
    :glide(through, slope, _) => [
      carrying(try axis(grid, slope)?.flip, through, through.plus(@slide_along(grid))),
    ]
    :turn(center, turn) => [carrying(try turning(grid, turn), center, center)]
    :repeat(patch) if patch.area() == 0 => none
    :repeat(patch) => [slide(patch.across), slide(patch.down)]
  }
}

// What a mark means. A mirror or a turn keeps its pin in place, a glide takes its pin along its
// line, and a patch slides along each side.
pub spec fn Mark.is_true_of(self, pattern: Pattern) -> Bool {
  match self {
    :mirror(through, slope) =>
      axis(pattern.grid, slope) is some(line) and pattern.pivots(line.flip, at(through))
    :glide(through, slope, reach) =>
      axis(pattern.grid, slope) is some(line) and pattern.glides(line, at(through), reach)
    :turn(center, turn) =>
      turning(pattern.grid, turn) is some(turned) and pattern.pivots(turned, at(center))
    :repeat(patch) => patch.exact_area() > 0
      and pattern.repeats_by(at(patch.across))
      and pattern.repeats_by(at(patch.down))
  }
}

pub fn Mark.is_right(self, pattern: Pattern) -> Bool {
  // A mark is right exactly when it carries every piece onto one of the same shape and color. Only
  // the pieces decide that, so a symmetry that arose by accident is accepted too.
  claim result == @is_true_of(pattern)

  motions = @motions(pattern.grid) else return false
  motions.all(motion => pattern.fits(motion))
}

// Whether this mark says all that the other does. A mirror does if a slide that fits takes its line
// onto the other's, and a glide does if it's also no longer. A turn does if such a slide takes its
// center there and it's as fine. A patch does if it's no larger, whatever its sides.
pub spec fn Mark.says_all_of(self, other: Mark, pattern: Pattern) -> Bool {
  match (self, other) {
    (:mirror(here, slope), :mirror(there, other_slope)) => slope == other_slope
      and axis(pattern.grid, slope) is some(line)
      and pattern.reaches_line(at(there).minus(at(here)), at(line.along))
    (:glide(here, slope, reach), :glide(there, other_slope, other_reach)) => slope == other_slope
      and axis(pattern.grid, slope) is some(line)
      and pattern.reaches_line(at(there).minus(at(here)), at(line.along))
      and length(reach) <= length(other_reach)
    (:turn(here, turn), :turn(there, other_turn)) =>
      turn.order % other_turn.order == 0 and pattern.repeats_by(at(there).minus(at(here)))
    (:repeat(patch), :repeat(other_patch)) => patch.exact_area() <= other_patch.exact_area()
    else => false
  }
}

// Whether two marks claim the very same thing, be it right or false. Mirrors do if a slide that
// fits takes one line onto the other, and so do glides of one length. Turns of one size do if one
// takes center to center. Patches do if they have the same two sides, in either order and either
// direction.
pub spec fn Mark.is_same_claim(self, other: Mark, pattern: Pattern) -> Bool {
  match (self, other) {
    (:mirror(here, slope), :mirror(there, other_slope)) =>
      slope == other_slope and is_same_line(here, there, slope, pattern)
    (:glide(here, slope, reach), :glide(there, other_slope, other_reach)) => slope == other_slope
      and is_same_line(here, there, slope, pattern)
      and length(reach) == length(other_reach)
    (:turn(here, turn), :turn(there, other_turn)) =>
      turn == other_turn and pattern.repeats_by(at(there).minus(at(here)))
    (:repeat(patch), :repeat(other_patch)) => every step: Place {
      patch.has_side(step) == other_patch.has_side(step)
    }
    else => false
  }
}

// Whether both are mirrors or glides on one line, or on two that a slide that fits brings together.
pub spec fn Mark.shares_line_with(self, other: Mark, pattern: Pattern) -> Bool {
  (line_of(self), line_of(other)) is (some((here, slope)), some((there, other_slope)))
    and slope == other_slope
    and is_same_line(here, there, slope, pattern)
}

pub spec fn line_of(mark: Mark) -> (Point, Slope)? {
  if mark is :mirror(through, slope) | :glide(through, slope, _) { (through, slope) } else { none }
}

// Whether a slide that fits takes the line through one place onto that through the other.
pub spec fn is_same_line(here: Point, there: Point, slope: Slope, pattern: Pattern) -> Bool {
  match axis(pattern.grid, slope) {
    some(line) => pattern.reaches_line(at(there).minus(at(here)), at(line.along))
    // A line at a slope that the grid doesn't have passes through just one of its points.
    none => pattern.repeats_by(at(there).minus(at(here)))
  }
}

pub spec fn length(reach: Int) -> Int { max(reach, -reach) }

// Whether it's a glide along a true mirror, where the flip fits without any slide.
pub spec fn Mark.is_along_mirror(self, pattern: Pattern) -> Bool {
  self is :glide(through, slope, _) and Mark.mirror(through, slope).is_true_of(pattern)
}

pub fn Mark.needs_no_slide(self, pattern: Pattern) -> Bool {
  claim result == @is_along_mirror(pattern)

  self is :glide(through, slope, _) and Mark.mirror(through, slope).is_right(pattern)
}

pub spec fn Patch.has_side(self, step: Place) -> Bool {
  step == at(@across)
    or step == at(@down)
    or step == at(@across).times(-1)
    or step == at(@down).times(-1)
}

// A patch's corner makes no difference to what it says, so any patch counts.
pub spec fn Mark.is_pinned(self, grid: Grid) -> Bool {
  match self {
    :mirror(place, _) | :glide(place, _, _) | :turn(place, _) => grid.is_pin(place)
    :repeat(_) => true
  }
}

// The same mark, somewhere else.
pub fn Mark.shifted(self, shift: Point) -> Mark {
  match self {
    :mirror(through, slope) => :mirror(through.plus(shift), slope)
    :glide(through, slope, reach) => :glide(through.plus(shift), slope, reach)
    :turn(center, turn) => :turn(center.plus(shift), turn)
    :repeat(patch) => :repeat(Patch { ..patch, corner: patch.corner.plus(shift) })
  }
}
