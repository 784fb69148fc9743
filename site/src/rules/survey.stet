// Everything that there is to find in a pattern.
import ./exact { at }
import ./grid { Grid, Turn, axis }
import ./lattice
import ./mark { Mark }
import ./motion { Motion }
import ./pattern { Pattern }
import ./point { Point, cell, point }
import ./sameness
import ./symmetries

// The answers are one mark for each mirror and each center of a repeat, and the smallest patch.
pub type Survey {
  pub readonly pattern: Pattern,
  pub readonly slides: List<Point>,
  pub readonly answers: List<Mark>,
}
  // No slide that fits the pattern is left out, whether it was planned or not.
  claim symmetries.are_slides_of(@pattern, @slides)
  claim every shift: Point {
    if @pattern.fits(Motion { shift }) returns true {
      @pattern.pieces.is_empty() or @slides.has(@pattern.grid.wrap(shift))
    }
  }

pub fn Survey.new(take pattern: Pattern) -> Survey {
  require not pattern.pieces.is_empty()

  slides = symmetries.slides(pattern)
  var answers = List<Mark>()
  for mark in candidates(pattern.grid) {
    is_listed = answers.any(answer => includes(answer, mark, pattern, slides))
    if not is_listed and mark.is_right(pattern) { answers.push(mark) }
  }

  answers.push(:repeat(lattice.smallest_patch(pattern, slides)))
  Survey { pattern, slides, answers }
}

// Whether `mark`, if it's right, already says all that `other` does. It may be the same symmetry in
// another repeat, a finer turn about a matching center, or a patch that's no larger.
pub fn Survey.includes(self, mark: Mark, other: Mark) -> Bool {
  claim result == mark.says_all_of(other, @pattern)

  includes(mark, other, @pattern, @slides)
}

fn includes(mark: Mark, other: Mark, pattern: Pattern, slides: [Point]) -> Bool {
  proved require symmetries.are_slides_of(pattern, slides)
  claim result == mark.says_all_of(other, pattern)

  grid = pattern.grid
  match (mark, other) {
    (:mirror(through, slope), :mirror(other_through, other_slope)) if slope == other_slope => {
      line = axis(grid, slope) else return false
      gap = grid.wrap(other_through.minus(through))
      proof sameness.one_block_of_slides_will_do(
        pattern,
        slides,
        slope,
        line,
        at(other_through).minus(at(through)),
      )
      slides.any(shift => line.along.cross(gap.minus(shift)) % grid.period() == 0)
    }
    (:turn(center, turn), :turn(other_center, other_turn)) =>
      turn.order % other_turn.order == 0 and slides.has(grid.wrap(other_center.minus(center)))
    (:repeat(patch), :repeat(other_patch)) => patch.area() <= other_patch.area()
    else => false
  }
}

// Whether `other` is the very same mark in another repeat, which the pattern reaches by this slide.
pub spec fn Survey.is_repeated(self, mark: Mark, shift: Point, other: Mark) -> Bool {
  @pattern.fits(Motion { shift }) returns _
    and mark.shifted(shift) returns _
    and @pattern.fits(Motion { shift })
    and mark.shifted(shift) == other
    and not @pattern.pieces.is_empty()
}

pub proof fn repeats_are_included(survey: Survey, mark: Mark, shift: Point, other: Mark) {
  claim if survey.is_repeated(mark, shift, other) and other.is_right(survey.pattern) {
    if survey.includes(mark, other) returns is_included { is_included }
  }

  if not survey.is_repeated(mark, shift, other) { return }
  if other.is_right(survey.pattern) {
    sameness.says_all_of_its_repeat(survey.pattern, mark, other, at(shift))
  }
}

// The cells round the origin, which between them cover a block.
fn neighbors() -> List<Point> {
  [0, -1, 1].flat_map(y => [0, -1, 1].map(x => point(x * cell, y * cell)))
}

// Every mirror and turn in a block. The finest turns come first, and so do the pins that are
// nearest to the origin, which is the middle of the board.
pub fn candidates(grid: Grid) -> List<Mark> {
  var pins = neighbors().flat_map(corner => grid.pins().map(pin => corner.plus(pin)))
  pins.sort_by(pin => grid.length_squared(pin))
  mirrors = grid.slopes().flat_map(slope => pins.map(pin => Mark.mirror(pin, slope)))
  turns = Turn.all.reversed().flat_map(turn => pins.map(pin => Mark.turn(pin, turn)))
  mirrors + turns
}
