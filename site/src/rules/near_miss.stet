// Two patterns that differ by one color or one detail, and by one kind of symmetry.
import ./candidates
import ./mark { Mark }
import ./motion { slide }
import ./pattern { Pattern }
import ./point { Point }
import ./skill { Skill, skill_for }
import ./symmetries

// `spot` is the piece that was changed, and `mark` is a symmetry that the change destroys.
pub type NearMiss {
  pub readonly whole: Pattern,
  pub readonly spoiled: Pattern,
  pub readonly spot: Point,
  pub readonly mark: Mark,
}
  claim @mark.is_right(@whole) and not @mark.is_right(@spoiled)
  claim is_one_change(@whole, @spoiled, @spot)
  claim changes_only(skill_for(@mark), @whole, @spoiled)

// It's none unless the two patterns really are a near miss.
pub fn NearMiss.of(
  take whole: Pattern,
  take spoiled: Pattern,
  spot: Point,
  mark: Mark,
) -> NearMiss? {
  claim if result is some(pair) { pair.mark == mark }

  if not mark.is_right(whole) or mark.is_right(spoiled) { return none }
  if not is_one_change(whole, spoiled, spot) { return none }
  if not changes_only(skill_for(mark), whole, spoiled) { return none }
  NearMiss { whole, spoiled, spot, mark }
}

// The changed piece, in each of the block's repeats.
pub fn NearMiss.changed_spots(self) -> List<Point> { differences(@whole, @spoiled) }

fn differences(whole: Pattern, spoiled: Pattern) -> List<Point> {
  whole.pieces.keys().filter(spot => whole.piece_at(spot) != spoiled.piece_at(spot))
}

// One piece has another color or another detail, but not both, and so do only its repeats.
fn is_one_change(whole: Pattern, spoiled: Pattern, spot: Point) -> Bool {
  before = whole.piece_at(spot) else return false
  after = spoiled.piece_at(spot) else return false
  whole.grid == spoiled.grid
    and whole.pieces.size == spoiled.pieces.size
    and before.outline == after.outline
    and (before.glaze == after.glaze) != (before.inlay == after.inlay)
    and differences(whole, spoiled).all(other => spoiled.fits(slide(other.minus(spot))))
}

// Every other kind of mark is just as right or wrong in one pattern as in the other.
fn changes_only(skill: Skill, whole: Pattern, spoiled: Pattern) -> Bool {
  (skill == :repeat or have_same_slides(whole, spoiled))
    and candidates
      .all(whole.grid)
      .all(mark => skill.may_change(mark) or mark.is_right(whole) == mark.is_right(spoiled))
}

fn have_same_slides(whole: Pattern, spoiled: Pattern) -> Bool {
  (before, after) = (symmetries.slides(whole), symmetries.slides(spoiled))
  before.all(shift => after.has(shift)) and after.all(shift => before.has(shift))
}
