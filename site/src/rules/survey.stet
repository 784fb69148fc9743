// Everything that there is to find in a pattern.
import ./candidates { is_finer }
import ./combining
import ./exact { at }
import ./gliding
import ./grid { Slope, axis }
import ./lattice
import ./mark { Mark, is_same_line }
import ./motion { Motion }
import ./pattern { Pattern }
import ./point { Point }
import ./sameness
import ./symmetries

// The answers are one mark for each mirror, center and glide of a repeat, and the smallest patch.
// Glides are left out for a pattern that was begun before they could be marked.
pub type Survey {
  pub readonly pattern: Pattern,
  pub readonly slides: List<Point>,
  pub readonly answers: List<Mark>,
  pub readonly counts_glides: Bool,
}
  // No slide that fits the pattern is left out, whether it was planned or not.
  claim symmetries.are_slides_of(@pattern, @slides)
  claim every shift: Point {
    if @pattern.fits(Motion { shift }) returns true {
      @pattern.pieces.is_empty() or @slides.has(@pattern.grid.wrap(shift))
    }
  }
  // Every answer is right, and is on a pin.
  claim are_right(@answers, @pattern)
  // No two are the same find.
  claim are_distinct(@answers, @pattern)
  // Each right mark on a pin belongs to one of them, and so no patch is smaller than theirs.
  claim every mark: Mark {
    if mark.is_pinned(@pattern.grid) and mark.is_true_of(@pattern) {
      is_listed(mark, @answers, @pattern)
    }
  }

spec fn are_right(answers: [Mark], pattern: Pattern) -> Bool {
  every answer in answers {
    answer.is_true_of(pattern) and answer.is_pinned(pattern.grid)
  }
}

spec fn are_distinct(answers: [Mark], pattern: Pattern) -> Bool {
  every i, answer in answers {
    every j, other in answers { i == j or not answer.says_all_of(other, pattern) }
  }
}

pub spec fn is_listed(mark: Mark, answers: [Mark], pattern: Pattern) -> Bool {
  any answer in answers { answer.says_all_of(mark, pattern) }
}

pub fn Survey.new(take pattern: Pattern, counts_glides: Bool = true) -> Survey {
  require not pattern.pieces.is_empty()
  claim identical(result.pattern, old pattern)

  slides = symmetries.slides(pattern)
  var answers = mirrors_and_turns(pattern, slides)
  if counts_glides { answers += glides(pattern, slides) }
  answers.push(:repeat(lattice.smallest_patch(pattern, slides)))
  Survey { pattern, slides, answers, counts_glides }
}

fn glides(pattern: Pattern, slides: [Point]) -> List<Mark> {
  var answers = List<Mark>()
  for mark in gliding.shortest_glides(pattern) {
    if not answers.any(answer => includes(answer, mark, pattern, slides)) { answers.push(mark) }
  }

  answers
}

fn mirrors_and_turns(pattern: Pattern, slides: [Point]) -> List<Mark> {
  proved require symmetries.are_slides_of(pattern, slides)
  claim are_right(result, pattern) and are_distinct(result, pattern)
  claim every answer in result { answer is not :repeat(_) }
  claim every mark: Mark {
    if mark is not :repeat(_) and mark.is_pinned(pattern.grid) and mark.is_true_of(pattern) {
      is_listed(mark, result, pattern)
    }
  }

  marks = candidates.all(pattern.grid)
  var answers = List<Mark>()
  for i, mark in marks {
    invariant every answer in answers { answer.is_true_of(pattern) and marks[..i].has(answer) }
    invariant every tried in marks[..i] {
      if tried.is_true_of(pattern) { is_listed(tried, answers, pattern) }
    }

    is_known = answers.any(answer => includes(answer, mark, pattern, slides))
    if is_known or not mark.is_right(pattern) { continue }

    // An earlier answer is at least as fine, so if this said all of it, it would say all of this.
    prove every answer in answers { not mark.says_all_of(answer, pattern) } by {
      prove not is_finer(mark, answer)
      sameness.saying_reverses(pattern, mark, answer)
    }

    proof sameness.says_all_of_itself(pattern, mark)
    answers.push(mark)
  }

  prove every mark: Mark {
    if mark is not :repeat(_) and mark.is_pinned(pattern.grid) and mark.is_true_of(pattern) {
      is_listed(mark, answers, pattern)
    }
  } by {
    candidate = candidates.central(mark, pattern.grid)
    candidates.stand_for_every_pin(pattern, mark)
    listing_chains(pattern, answers, candidate, mark)
  }

  answers
}

proof fn listing_chains(pattern: Pattern, answers: [Mark], mark: Mark, other: Mark) {
  require is_listed(mark, answers, pattern), mark.says_all_of(other, pattern)
  claim is_listed(other, answers, pattern)

  prove every answer in answers {
    if answer.says_all_of(mark, pattern) { answer.says_all_of(other, pattern) }
  } by {
    sameness.saying_chains(pattern, answer, mark, other)
  }
}

// Whether `mark`, if it's right, already says all that `other` does. It may be the same symmetry in
// another repeat, a finer turn about a matching center, or a glide or a patch that's no larger.
pub fn Survey.includes(self, mark: Mark, other: Mark) -> Bool {
  claim result == mark.says_all_of(other, @pattern)

  includes(mark, other, @pattern, @slides)
}

fn includes(mark: Mark, other: Mark, pattern: Pattern, slides: [Point]) -> Bool {
  proved require symmetries.are_slides_of(pattern, slides)
  claim result == mark.says_all_of(other, pattern)

  grid = pattern.grid
  match (mark, other) {
    (:mirror(here, slope), :mirror(there, other_slope)) => slope == other_slope
      and axis(grid, slope) is not none
      and lines_match(here, there, slope, pattern, slides)
    (:glide(here, slope, reach), :glide(there, other_slope, other_reach)) => slope == other_slope
      and reach.abs() <= other_reach.abs()
      and axis(grid, slope) is not none
      and lines_match(here, there, slope, pattern, slides)
    (:turn(center, turn), :turn(other_center, other_turn)) =>
      turn.order % other_turn.order == 0 and slides.has(grid.wrap(other_center.minus(center)))
    (:repeat(patch), :repeat(other_patch)) => patch.area() <= other_patch.area()
    else => false
  }
}

fn lines_match(here: Point, there: Point, slope: Slope, pattern: Pattern, slides: [Point]) -> Bool {
  proved require symmetries.are_slides_of(pattern, slides)
  claim result == is_same_line(here, there, slope, pattern)

  gap = pattern.grid.wrap(there.minus(here))
  line = axis(pattern.grid, slope) else return slides.has(gap)
  proof sameness.one_block_of_slides_will_do(
    pattern,
    slides,
    slope,
    line,
    at(there).minus(at(here)),
  )
  slides.any(shift => line.along.cross(gap.minus(shift)) % pattern.grid.period() == 0)
}

pub fn Survey.is_same_claim(self, mark: Mark, other: Mark) -> Bool {
  claim result == mark.is_same_claim(other, @pattern)

  match (mark, other) {
    (:mirror(here, slope), :mirror(there, other_slope)) =>
      slope == other_slope and lines_match(here, there, slope, @pattern, @slides)
    (:glide(here, slope, reach), :glide(there, other_slope, other_reach)) => slope == other_slope
      and reach.abs() == other_reach.abs()
      and lines_match(here, there, slope, @pattern, @slides)
    (:turn(_, turn), :turn(_, other_turn)) => turn == other_turn and @includes(mark, other)
    (:repeat(patch), :repeat(other_patch)) => patch.has_sides_of(other_patch)
    else => false
  }
}

// Whether `other` is the very same mark in another repeat, which the pattern reaches by this slide.
pub spec fn Survey.is_repeated(self, mark: Mark, shift: Point, other: Mark) -> Bool {
  @pattern.fits(Motion { shift }) returns _
    and mark.shifted(shift) returns _
    and @pattern.fits(Motion { shift })
    and mark.shifted(shift) == other
    and not @pattern.pieces.is_empty()
}

pub proof fn repeats_are_included(survey: Survey, mark: Mark, shift: Point, other: Mark) {
  claim if survey.is_repeated(mark, shift, other) and other.is_right(survey.pattern) {
    if survey.includes(mark, other) returns is_included { is_included }
  }

  if not survey.is_repeated(mark, shift, other) { return }
  if other.is_right(survey.pattern) {
    sameness.says_all_of_its_repeat(survey.pattern, mark, other, at(shift))
  }
}

// A right mark belongs to no more than one answer.
pub proof fn answers_never_overlap(survey: Survey, mark: Mark, i: Int, j: Int) {
  require 0 <= i < survey.answers.size, 0 <= j < survey.answers.size
  require survey.answers[i].says_all_of(mark, survey.pattern)
  require survey.answers[j].says_all_of(mark, survey.pattern)
  claim i == j

  sameness.overlaps_nest(survey.pattern, survey.answers[i], survey.answers[j], mark)
}

// No right mark says more than an answer does: each turn is its center's finest, and no patch is
// smaller.
pub proof fn answers_are_best(survey: Survey, mark: Mark, i: Int) {
  require 0 <= i < survey.answers.size, mark.is_true_of(survey.pattern)
  require mark.says_all_of(survey.answers[i], survey.pattern)
  claim survey.answers[i].says_all_of(mark, survey.pattern)

  (pattern, answer) = (survey.pattern, survey.answers[i])
  sameness.saying_reverses(pattern, mark, answer)
  if (mark, answer) is (:turn(here, turn), :turn(there, _)) {
    // A finer turn would fit on the answer's own pin too, and so would have been listed instead.
    moved = Mark.turn(there, turn)
    step = at(there).minus(at(here))
    sameness.repeats_are_right(pattern, mark, moved, step)
  }
}

// No center is listed twice, not even as a half turn and a third.
pub proof fn centers_are_listed_once(survey: Survey, i: Int, j: Int) {
  require 0 <= i < survey.answers.size, 0 <= j < survey.answers.size
  claim if (survey.answers[i], survey.answers[j]) is (:turn(here, _), :turn(there, _)) {
    i == j or not survey.pattern.repeats_by(at(there).minus(at(here)))
  }

  pattern = survey.pattern
  if (survey.answers[i], survey.answers[j]) is (:turn(here, turn), :turn(there, _))
      and pattern.repeats_by(at(there).minus(at(here))) {
    sameness.repeats_are_right(
      pattern,
      survey.answers[i],
      :turn(there, turn),
      at(there).minus(at(here)),
    )
    combining.staying_put_fits(pattern)
    combining.turns_share_a_finest(pattern, there)
    sixth = Mark.turn(there, :sixth)
    if sixth.is_true_of(pattern) { answers_are_best(survey, sixth, j) }
  }
}
