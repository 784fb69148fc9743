// Two patterns that differ by one color or one detail, and by one kind of symmetry.
import ./candidates
import ./combining
import ./exact { Place, at }
import ./gliding { is_glide_to_find }
import ./grid { axis }
import ./mark { Mark }
import ./motion { slide }
import ./pattern { Pattern }
import ./point { Point }
import ./skill { Skill, skill_for }
import ./symmetries

// `spot` is the piece that was changed, and `mark` is a symmetry that the change destroys.
pub type NearMiss {
  pub readonly whole: Pattern,
  pub readonly spoiled: Pattern,
  pub readonly spot: Point,
  pub readonly mark: Mark,
}
  claim @mark.is_right(@whole) and not @mark.is_right(@spoiled)
  claim is_one_change(@whole, @spoiled, @spot)
  claim changes_only(skill_for(@mark), @whole, @spoiled)
  // This is what those two checks come to.
  claim differ_by_one_piece(@whole, @spoiled, @spot)
  claim differ_by_one_kind(@whole, @spoiled, skill_for(@mark))
  claim @mark is :repeat(_) or have_same_slides(@whole, @spoiled)
  // A near miss for glides leaves none at all.
  claim if @mark is :glide(..) { has_no_glides(@spoiled) }

// The piece keeps its shape, and changes its color or its inlay. Only its repeats change with it.
spec fn differ_by_one_piece(whole: Pattern, spoiled: Pattern, spot: Point) -> Bool {
  whole.grid == spoiled.grid
    and whole.pieces.size == spoiled.pieces.size
    and whole.piece_at(spot) is some(before)
    and spoiled.piece_at(spot) is some(after)
    and before != after
    and before.outline == after.outline
    and (before.glaze == after.glaze or before.inlay == after.inlay)
    and every other, piece in whole.pieces {
      spoiled.pieces.get(other) == piece or spoiled.repeats_by(at(other).minus(at(spot)))
    }
}

// A mirror, turn or repeat of any other kind, on any pin, is right in both patterns or in neither.
spec fn differ_by_one_kind(whole: Pattern, spoiled: Pattern, lost: Skill) -> Bool {
  every mark: Mark {
    if mark.is_pinned(whole.grid) and is_spared(mark, lost) {
      mark.is_true_of(whole) == mark.is_true_of(spoiled)
    }
  }
}

spec fn is_spared(mark: Mark, lost: Skill) -> Bool {
  skill_for(mark) != lost
    and mark is not :glide(..)
    and (lost, mark) is not (:sixth_turn, :turn(_, :half))
}

spec fn have_same_slides(whole: Pattern, spoiled: Pattern) -> Bool {
  every step: Place { whole.repeats_by(step) == spoiled.repeats_by(step) }
}

spec fn has_no_glides(pattern: Pattern) -> Bool {
  every mark: Mark {
    if mark is :glide(..) { not mark.is_true_of(pattern) }
  }
}

spec fn are_comparable(whole: Pattern, spoiled: Pattern) -> Bool {
  whole.grid == spoiled.grid and not whole.pieces.is_empty() and not spoiled.pieces.is_empty()
}

// It's none unless the two patterns really are a near miss.
pub fn NearMiss.of(
  take whole: Pattern,
  take spoiled: Pattern,
  spot: Point,
  mark: Mark,
) -> NearMiss? {
  claim if result is some(pair) { pair.mark == mark }

  if not mark.is_right(whole) or mark.is_right(spoiled) { return none }
  if not is_one_change(whole, spoiled, spot) { return none }
  if not changes_only(skill_for(mark), whole, spoiled) { return none }
  if mark is :glide(..) and gliding.has_flip(spoiled) { return none }
  NearMiss { whole, spoiled, spot, mark }
}

// What a pattern may gain as it loses a symmetry.
pub type Gains = anything | only_glides | nothing

// No mark on any pin is right after the change that wasn't right before it, apart from these.
pub spec fn NearMiss.gains_at_most(self, allowed: Gains) -> Bool {
  allowed == :anything or every mark: Mark {
    if mark.is_pinned(@whole.grid) and mark.is_true_of(@spoiled) {
      mark.is_true_of(@whole) or (allowed == :only_glides and mark is :glide(..))
    }
  }
}

// One piece can destroy a mirror and make a glide or another mirror, which `of` lets through.
pub fn NearMiss.keeps_within(self, allowed: Gains) -> Bool {
  claim if result { @gains_at_most(allowed) }

  if allowed == :anything { return true }
  if allowed == :nothing and not gliding.keeps_flips(@spoiled, @whole) { return false }
  if not keeps_slides(@spoiled, @whole) { return false }
  marks = candidates.all(@whole.grid)
  if marks.any(mark => mark.is_right(@spoiled) and not mark.is_right(@whole)) { return false }

  prove every mark: Mark {
    if mark is :mirror(..) | :turn(..)
        and mark.is_pinned(@whole.grid)
        and mark.is_true_of(@spoiled) {
      mark.is_true_of(@whole)
    }
  } by {
    candidates.stand_for_every_pin(@whole, mark)
    candidates.stand_for_every_pin(@spoiled, mark)
    prove marks.has(candidates.central(mark, @whole.grid))
  }

  true
}

// Nor does a lost mirror leave a glide behind, as one more thing to find.
pub proof fn no_line_starts_to_glide(pair: NearMiss, mark: Mark) {
  require pair.gains_at_most(:nothing), mark.is_pinned(pair.whole.grid)
  claim if is_glide_to_find(mark, pair.spoiled) { is_glide_to_find(mark, pair.whole) }

  if is_glide_to_find(mark, pair.spoiled)
      and mark is :glide(pin, slope, reach)
      and axis(pair.whole.grid, slope) is some(line) {
    combining.slides_undo_glides(pair.whole, slope, line, at(pin), reach)
    combining.slides_undo_glides(pair.spoiled, slope, line, at(pin), reach)
  }
}

// Whether a glide that's there to find in the whole pattern doesn't fit the spoiled one.
pub fn NearMiss.takes_glides(self) -> Bool {
  gliding.shortest_glides(@whole).any(glide => not glide.is_right(@spoiled))
}

// The changed piece, in each of the block's repeats.
pub fn NearMiss.changed_spots(self) -> List<Point> { differences(@whole, @spoiled) }

fn differences(whole: Pattern, spoiled: Pattern) -> List<Point> {
  claim if whole.grid == spoiled.grid {
    every spot, piece in whole.pieces { result.has(spot) == (spoiled.pieces.get(spot) != piece) }
  }

  whole.pieces.keys().filter(spot => whole.piece_at(spot) != spoiled.piece_at(spot))
}

// One piece has another color or another detail, but not both, and so do only its repeats.
fn is_one_change(whole: Pattern, spoiled: Pattern, spot: Point) -> Bool {
  claim if result {
    differ_by_one_piece(whole, spoiled, spot) and are_comparable(whole, spoiled)
  }

  before = whole.piece_at(spot) else return false
  after = spoiled.piece_at(spot) else return false
  whole.grid == spoiled.grid
    and whole.pieces.size == spoiled.pieces.size
    and before.outline == after.outline
    and (before.glaze == after.glaze) != (before.inlay == after.inlay)
    and differences(whole, spoiled).all(other => spoiled.fits(slide(other.minus(spot))))
}

// Every other kind of mark but a glide is just as right or wrong in one pattern as in the other.
fn changes_only(skill: Skill, whole: Pattern, spoiled: Pattern) -> Bool {
  claim if result and are_comparable(whole, spoiled) {
    differ_by_one_kind(whole, spoiled, skill)
      and (skill == :repeat or have_same_slides(whole, spoiled))
  }

  if skill != :repeat and not (keeps_slides(whole, spoiled) and keeps_slides(spoiled, whole)) {
    return false
  }

  marks = candidates.all(whole.grid)
  if not marks.all(
    mark => skill.may_change(mark) or mark.is_right(whole) == mark.is_right(spoiled)
  ) {
    return false
  }

  prove every mark: Mark {
    if whole.grid == spoiled.grid
        and mark is not :repeat(_)
        and mark.is_pinned(whole.grid)
        and is_spared(mark, skill) {
      mark.is_true_of(whole) == mark.is_true_of(spoiled)
    }
  } by {
    candidate = candidates.central(mark, whole.grid)
    candidates.stand_for_every_pin(whole, mark)
    candidates.stand_for_every_pin(spoiled, mark)
    prove marks.has(candidate)
  }

  true
}

// Whether every slide that fits the first pattern fits the second too.
fn keeps_slides(first: Pattern, second: Pattern) -> Bool {
  claim if result and are_comparable(first, second) {
    every step: Place {
      if first.repeats_by(step) { second.repeats_by(step) }
    }
  }

  kept = symmetries.slides(second)
  symmetries.slides(first).all(shift => kept.has(shift))
}
