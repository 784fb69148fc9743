// Everything that there is to find in a pattern.
import ./candidates { is_finer }
import ./combining
import ./exact { at }
import ./gliding { is_glide_to_find, is_shortest_glide }
import ./grid { Slope, axis }
import ./lattice
import ./mark { Mark, is_same_line, line_of }
import ./motion { Motion }
import ./pattern { Pattern }
import ./point { Point }
import ./sameness
import ./symmetries

// The answers are one mark for each mirror, center and glide of a repeat, and the smallest patch.
// Glides can be left out: of a pattern that was begun before they could be marked, or to save the
// time of finding them where they aren't needed.
pub type Survey {
  pub readonly pattern: Pattern,
  pub readonly slides: List<Point>,
  pub readonly answers: List<Mark>,
  pub readonly lists_glides: Bool,
}
  // No slide that fits the pattern is left out, whether it was planned or not.
  claim symmetries.are_slides_of(@pattern, @slides)
  // Every answer is right, and is on a pin.
  claim are_right(@answers, @pattern)
  // No two are the same find.
  claim are_distinct(@answers, @pattern)
  // No glide is listed that's along a mirror or has a shorter slide, or if glides are left out.
  claim every answer in @answers {
    if answer is :glide(..) { @lists_glides and is_shortest_glide(answer, @pattern) }
  }
  // Each right mark on a pin belongs to one of them, and so no patch is smaller than theirs. That
  // leaves out a glide along a mirror, and every glide if those are left out.
  claim every mark: Mark {
    if mark.is_pinned(@pattern.grid)
        and mark.is_true_of(@pattern)
        and (mark is not :glide(..) or (@lists_glides and is_glide_to_find(mark, @pattern))) {
      is_listed(mark, @answers, @pattern)
    }
  }

spec fn are_right(answers: [Mark], pattern: Pattern) -> Bool {
  every answer in answers {
    answer.is_true_of(pattern) and answer.is_pinned(pattern.grid)
  }
}

spec fn are_distinct(answers: [Mark], pattern: Pattern) -> Bool {
  every i, answer in answers {
    every j, other in answers { i == j or not answer.says_all_of(other, pattern) }
  }
}

pub spec fn is_listed(mark: Mark, answers: [Mark], pattern: Pattern) -> Bool {
  any answer in answers { answer.says_all_of(mark, pattern) }
}

pub fn Survey.new(take pattern: Pattern, lists_glides: Bool = true) -> Survey {
  require not pattern.pieces.is_empty()
  claim identical(result.pattern, old pattern) and result.lists_glides == lists_glides

  slides = symmetries.slides(pattern)
  var answers = mirrors_and_turns(pattern, slides)
  if lists_glides { answers += glides(pattern, slides) }
  answers.push(:repeat(lattice.smallest_patch(pattern, slides)))
  Survey { pattern, slides, answers, lists_glides }
}

fn glides(pattern: Pattern, slides: [Point]) -> List<Mark> {
  proved require symmetries.are_slides_of(pattern, slides), not pattern.pieces.is_empty()
  claim are_right(result, pattern) and are_distinct(result, pattern)
  claim every answer in result { is_shortest_glide(answer, pattern) }
  claim every mark: Mark {
    if mark.is_pinned(pattern.grid) and is_glide_to_find(mark, pattern) {
      is_listed(mark, result, pattern)
    }
  }

  marks = gliding.shortest_glides(pattern)
  var answers = List<Mark>()
  for i, mark in marks {
    invariant every answer in answers { marks.has(answer) }
    invariant every tried in marks[..i] { is_listed(tried, answers, pattern) }

    if answers.any(answer => includes(answer, mark, pattern, slides)) { continue }
    prove every answer in answers { not mark.says_all_of(answer, pattern) } by {
      shortest_says_most(pattern, answer, mark)
    }

    answers.push(mark)
  }

  prove every mark: Mark {
    if mark.is_pinned(pattern.grid) and is_glide_to_find(mark, pattern) {
      is_listed(mark, answers, pattern)
    }
  } by {
    central_glides_will_do(pattern, marks, answers, mark)
  }

  answers
}

// A line's shortest glide says all that any other on that line does, in any repeat.
pub proof fn shortest_says_most(pattern: Pattern, shortest: Mark, mark: Mark) {
  require is_shortest_glide(shortest, pattern), mark.is_true_of(pattern)
  claim if mark.says_all_of(shortest, pattern) or line_of(mark) == line_of(shortest) {
    shortest.says_all_of(mark, pattern)
  }

  sameness.says_all_of_itself(pattern, shortest)
  if (mark, shortest) is (:glide(here, slope, reach), :glide(there, _, _))
      and mark.says_all_of(shortest, pattern) {
    sameness.lines_glide_alike(pattern, here, there, slope, reach)
  }
}

proof fn central_glides_will_do(pattern: Pattern, central: [Mark], answers: [Mark], mark: Mark) {
  require mark.is_pinned(pattern.grid), is_glide_to_find(mark, pattern)
  require every glide in central {
    is_shortest_glide(glide, pattern) and is_listed(glide, answers, pattern)
  }

  require every other: Mark {
    if is_glide_to_find(other, pattern)
        and other is :glide(pin, _, _)
        and candidates.is_central_pin(pin, pattern.grid) {
      any glide in central { line_of(glide) == line_of(other) }
    }
  }

  claim is_listed(mark, answers, pattern)

  near = candidates.central(mark, pattern.grid)
  candidates.stand_for_every_pin(pattern, mark)
  if mark is :glide(pin, slope, _) { candidates.stand_for_every_pin(pattern, :mirror(pin, slope)) }
  if central.first_where(glide => line_of(glide) == line_of(near)) is some(shortest) {
    // That one says all of this mark's central repeat, which says all of the mark.
    shortest_says_most(pattern, shortest, near)
    listing_chains(pattern, answers, shortest, near)
    listing_chains(pattern, answers, near, mark)
  }
}

fn mirrors_and_turns(pattern: Pattern, slides: [Point]) -> List<Mark> {
  proved require symmetries.are_slides_of(pattern, slides)
  claim are_right(result, pattern) and are_distinct(result, pattern)
  claim every answer in result { answer is :mirror(..) | :turn(..) }
  claim every mark: Mark {
    if mark is :mirror(..) | :turn(..)
        and mark.is_pinned(pattern.grid)
        and mark.is_true_of(pattern) {
      is_listed(mark, result, pattern)
    }
  }

  marks = candidates.all(pattern.grid)
  var answers = List<Mark>()
  for i, mark in marks {
    invariant every answer in answers { answer.is_true_of(pattern) and marks[..i].has(answer) }
    invariant every tried in marks[..i] {
      if tried.is_true_of(pattern) { is_listed(tried, answers, pattern) }
    }

    is_known = answers.any(answer => includes(answer, mark, pattern, slides))
    if is_known or not mark.is_right(pattern) { continue }

    // An earlier answer is at least as fine, so if this said all of it, it would say all of this.
    prove every answer in answers { not mark.says_all_of(answer, pattern) } by {
      prove not is_finer(mark, answer)
      sameness.saying_reverses(pattern, mark, answer)
    }

    proof sameness.says_all_of_itself(pattern, mark)
    answers.push(mark)
  }

  prove every mark: Mark {
    if mark is :mirror(..) | :turn(..)
        and mark.is_pinned(pattern.grid)
        and mark.is_true_of(pattern) {
      is_listed(mark, answers, pattern)
    }
  } by {
    candidate = candidates.central(mark, pattern.grid)
    candidates.stand_for_every_pin(pattern, mark)
    listing_chains(pattern, answers, candidate, mark)
  }

  answers
}

proof fn listing_chains(pattern: Pattern, answers: [Mark], mark: Mark, other: Mark) {
  require is_listed(mark, answers, pattern), mark.says_all_of(other, pattern)
  claim is_listed(other, answers, pattern)

  prove every answer in answers {
    if answer.says_all_of(mark, pattern) { answer.says_all_of(other, pattern) }
  } by {
    sameness.saying_chains(pattern, answer, mark, other)
  }
}

// Whether `mark`, if it's right, already says all that `other` does. It may be the same symmetry in
// another repeat, a finer turn about a matching center, or a glide or a patch that's no larger.
pub fn Survey.includes(self, mark: Mark, other: Mark) -> Bool {
  claim result == mark.says_all_of(other, @pattern)

  includes(mark, other, @pattern, @slides)
}

fn includes(mark: Mark, other: Mark, pattern: Pattern, slides: [Point]) -> Bool {
  proved require symmetries.are_slides_of(pattern, slides)
  claim result == mark.says_all_of(other, pattern)

  grid = pattern.grid
  match (mark, other) {
    (:mirror(here, slope), :mirror(there, other_slope)) => slope == other_slope
      and axis(grid, slope) is not none
      and lines_match(here, there, slope, pattern, slides)
    (:glide(here, slope, reach), :glide(there, other_slope, other_reach)) => slope == other_slope
      and reach.abs() <= other_reach.abs()
      and axis(grid, slope) is not none
      and lines_match(here, there, slope, pattern, slides)
    (:turn(center, turn), :turn(other_center, other_turn)) =>
      turn.order % other_turn.order == 0 and slides.has(grid.wrap(other_center.minus(center)))
    (:repeat(patch), :repeat(other_patch)) => patch.area() <= other_patch.area()
    else => false
  }
}

fn lines_match(here: Point, there: Point, slope: Slope, pattern: Pattern, slides: [Point]) -> Bool {
  proved require symmetries.are_slides_of(pattern, slides)
  claim result == is_same_line(here, there, slope, pattern)

  gap = pattern.grid.wrap(there.minus(here))
  line = axis(pattern.grid, slope) else return slides.has(gap)
  proof sameness.one_block_of_slides_will_do(
    pattern,
    slides,
    slope,
    line,
    at(there).minus(at(here)),
  )
  slides.any(shift => line.along.cross(gap.minus(shift)) % pattern.grid.period() == 0)
}

pub fn Survey.is_same_claim(self, mark: Mark, other: Mark) -> Bool {
  claim result == mark.is_same_claim(other, @pattern)

  match (mark, other) {
    (:mirror(here, slope), :mirror(there, other_slope)) =>
      slope == other_slope and lines_match(here, there, slope, @pattern, @slides)
    (:glide(here, slope, reach), :glide(there, other_slope, other_reach)) => slope == other_slope
      and reach.abs() == other_reach.abs()
      and lines_match(here, there, slope, @pattern, @slides)
    (:turn(_, turn), :turn(_, other_turn)) => turn == other_turn and @includes(mark, other)
    (:repeat(patch), :repeat(other_patch)) => patch.has_sides_of(other_patch)
    else => false
  }
}

// Whether `other` is the very same mark in another repeat, which the pattern reaches by this slide.
pub spec fn Survey.is_repeated(self, mark: Mark, shift: Point, other: Mark) -> Bool {
  @pattern.fits(Motion { shift }) returns _
    and mark.shifted(shift) returns _
    and @pattern.fits(Motion { shift })
    and mark.shifted(shift) == other
    and not @pattern.pieces.is_empty()
}

pub proof fn repeats_are_included(survey: Survey, mark: Mark, shift: Point, other: Mark) {
  claim if survey.is_repeated(mark, shift, other) and other.is_right(survey.pattern) {
    if survey.includes(mark, other) returns is_included { is_included }
  }

  if not survey.is_repeated(mark, shift, other) { return }
  if other.is_right(survey.pattern) {
    sameness.says_all_of_its_repeat(survey.pattern, mark, other, at(shift))
  }
}

// A right mark belongs to no more than one answer.
pub proof fn answers_never_overlap(survey: Survey, mark: Mark, i: Int, j: Int) {
  require 0 <= i < survey.answers.size, 0 <= j < survey.answers.size
  require survey.answers[i].says_all_of(mark, survey.pattern)
  require survey.answers[j].says_all_of(mark, survey.pattern)
  claim i == j

  sameness.overlaps_nest(survey.pattern, survey.answers[i], survey.answers[j], mark)
}

// No right mark says more than an answer does: each turn is its center's finest, each glide is its
// line's shortest, and no patch is smaller.
pub proof fn answers_are_best(survey: Survey, mark: Mark, i: Int) {
  require 0 <= i < survey.answers.size, mark.is_true_of(survey.pattern)
  require mark.says_all_of(survey.answers[i], survey.pattern)
  claim survey.answers[i].says_all_of(mark, survey.pattern)

  (pattern, answer) = (survey.pattern, survey.answers[i])
  sameness.saying_reverses(pattern, mark, answer)
  if answer is :glide(..) { shortest_says_most(pattern, answer, mark) }
  if (mark, answer) is (:turn(here, turn), :turn(there, _)) {
    // A finer turn would fit on the answer's own pin too, and so would have been listed instead.
    moved = Mark.turn(there, turn)
    step = at(there).minus(at(here))
    sameness.repeats_are_right(pattern, mark, moved, step)
  }
}

// No center is listed twice, not even as a half turn and a third.
pub proof fn centers_are_listed_once(survey: Survey, i: Int, j: Int) {
  require 0 <= i < survey.answers.size, 0 <= j < survey.answers.size
  claim if (survey.answers[i], survey.answers[j]) is (:turn(here, _), :turn(there, _)) {
    i == j or not survey.pattern.repeats_by(at(there).minus(at(here)))
  }

  pattern = survey.pattern
  if (survey.answers[i], survey.answers[j]) is (:turn(here, turn), :turn(there, _))
      and pattern.repeats_by(at(there).minus(at(here))) {
    sameness.repeats_are_right(
      pattern,
      survey.answers[i],
      :turn(there, turn),
      at(there).minus(at(here)),
    )
    combining.turns_share_a_finest(pattern, there)
    sixth = Mark.turn(there, :sixth)
    if sixth.is_true_of(pattern) { answers_are_best(survey, sixth, j) }
  }
}

// No line is listed twice in any of its repeats, not even as a mirror and a glide.
pub proof fn lines_are_listed_once(survey: Survey, i: Int, j: Int) {
  require 0 <= i < survey.answers.size, 0 <= j < survey.answers.size
  claim if survey.answers[i].shares_line_with(survey.answers[j], survey.pattern) { i == j }

  (pattern, first, second) = (survey.pattern, survey.answers[i], survey.answers[j])
  if first.shares_line_with(second, pattern)
      and (line_of(first), line_of(second)) is (some((here, slope)), some((there, _))) {
    sameness.lines_glide_alike(pattern, here, there, slope, 0)
    sameness.same_claim_as_itself(pattern, :mirror(there, slope))
    sameness.lines_meet(pattern, here, there, there, slope)
  }
}

// A glide along a mirror belongs to no answer.
pub proof fn needless_glides_are_unlisted(survey: Survey, mark: Mark) {
  require mark.is_along_mirror(survey.pattern)
  claim not is_listed(mark, survey.answers, survey.pattern)

  prove every answer in survey.answers { not answer.says_all_of(mark, survey.pattern) } by {
    if (answer, mark) is (:glide(here, slope, _), :glide(there, _, _))
        and answer.says_all_of(mark, survey.pattern) {
      sameness.lines_glide_alike(survey.pattern, here, there, slope, 0)
    }
  }
}
