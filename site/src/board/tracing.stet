// How the transparent copy moves to test a mark, and what's wrong if it doesn't fit.
import math { pi }
import ../making/vector { Vector, on_wall }
import ../rules/grid { Grid, Slope, axis }
import ../rules/mark { Mark }
import ../rules/motion { Motion, slide }
import ../rules/pattern { Pattern }
import ../rules/piece { Glaze, Outline, covers }
import ../rules/point { Point, cell }
import ./drawing { coordinates, repeats, whole_board }
import ./sketch { is_on_board }

// The copy is a disk that's centered on the mark's first pin.
pub const radius = 1.7

pub fn center(mark: Mark, pattern: Pattern) -> Vector {
  pin = match mark {
    :mirror(place, _) | :glide(place, _, _) | :turn(place, _) => place
    :repeat(patch) => patch.corner
  }

  on_wall(pin, pattern.grid)
}

// The slides that test a glide or a patch. If a patch's first fails, the copy stops there to show
// why.
pub fn legs(mark: Mark, pattern: Pattern) -> List<Vector> {
  if mark is :glide(..) {
    return [on_wall(mark.slide_along(pattern.grid), pattern.grid)]
  }

  :repeat(patch) = mark else return []
  first = on_wall(patch.across, pattern.grid)
  if pattern.fits(slide(patch.across)) {
    [first, on_wall(patch.down, pattern.grid)]
  } else {
    [first]
  }
}

// The SVG transform of the copy, as `progress` goes from 0 to 1.
pub fn transform(mark: Mark, middle: Vector, legs: [Vector], progress: F64) -> Text {
  match mark {
    :mirror(_, slope) => flipping(slope, middle, progress)
    :glide(_, slope, _) =>
      "{sliding(legs, 2.0 * progress - 1.0)} {flipping(slope, middle, 2.0 * progress)}"
    :turn(_, turn) =>
      "rotate({(ease(progress) * F64(360 / turn.order)).round_to(2)} {coordinates(middle)})"
    :repeat(_) => sliding(legs, progress)
  }
}

// Seen from above, a sheet that's being turned over narrows and then widens again.
fn flipping(slope: Slope, middle: Vector, progress: F64) -> Text {
  width = (pi * ease(progress)).cos().round_to(4)
  "translate({coordinates(middle)}) rotate({slope.degrees}) scale(1 {width}) "
    + "rotate({-slope.degrees}) translate({coordinates(Vector {} - middle)})"
}

fn sliding(legs: [Vector], progress: F64) -> Text {
  var shift = Vector {}
  for i, leg in legs { shift += leg * ease(progress * F64(legs.size) - F64(i)) }
  "translate({coordinates(shift)})"
}

fn ease(progress: F64) -> F64 { (1.0 - (pi * progress.clamp(0.0, 1.0)).cos()) / 2.0 }

pub type Fault = off_grid | shape | color(above: Glaze, below: Glaze) | detail(above: Outline)

// A piece of the wall that the wrong thing lands on.
pub data Clash { spot: Point, fault: Fault }

// The clashes are only listed if the shapes line up, since otherwise nearly every piece would be
// one.
pub data Mismatch { fault: Fault, clashes: List<Clash> = [] }

// It's none if the copy fits.
pub fn mismatch(mark: Mark, pattern: Pattern) -> Mismatch? {
  claim (result is none) == mark.is_true_of(pattern)

  motions = mark.motions(pattern.grid) else return Mismatch { fault: :off_grid }
  motion = try motions.first_where(motion => not pattern.fits(motion))
  clashes = pattern.misfits(motion)
    .map(spot => Clash { spot: motion.apply(spot), fault: fault_at(spot, motion, pattern) })
  if clashes.any(clash => clash.fault == :shape) { return Mismatch { fault: :shape } }

  shown = in_view(clashes, pattern.grid, resting_place(mark, pattern))
  Mismatch { fault: shown[0].fault, clashes: shown }
}

fn resting_place(mark: Mark, pattern: Pattern) -> Vector {
  var place = center(mark, pattern)
  for leg in legs(mark, pattern) { place += leg }
  place
}

// The repeats of these clashes that are on the board and under the copy, nearest first. If the copy
// hangs too far over the edge to have any, it's the nearest one.
fn in_view(clashes: [Clash], grid: Grid, middle: Vector) -> List<Clash> {
  var all = clashes.flat_map(clash => repeats(clash.spot, grid, whole_board)
    .map(spot => Clash { ..clash, spot }))
  all.retain(clash => is_on_board(on_wall(clash.spot, grid) * 1.05))
  all.sort_by(clash => (on_wall(clash.spot, grid) - middle).length())
  covered = all.count(clash => (on_wall(clash.spot, grid) - middle).length() < radius - 0.1)
  all.truncate(max(covered, 1))
  all
}

fn fault_at(spot: Point, motion: Motion, pattern: Pattern) -> Fault {
  above = pattern.piece_at(spot) else panic("a misfit is a piece")
  below = pattern.piece_at(motion.apply(spot)) else return :shape
  if not covers(above.outline, below.outline, motion.facing) { return :shape }
  if above.glaze != below.glaze { return :color(above.glaze, below.glaze) }
  :detail(above.faced(motion.facing).inlay)
}

// Whether this is a mirror that would fit if the copy also slid along its line, as footprints do.
pub fn is_mirror_that_glides(mark: Mark, pattern: Pattern) -> Bool {
  :mirror(_, slope) = mark else return false
  along = axis(pattern.grid, slope)?.along else return false
  some([flip]) = mark.motions(pattern.grid) else return false
  for distance in cell / 2..pattern.grid.period() by cell / 2 {
    if pattern.fits(flip.then(slide(along.times(distance)))) { return true }
  }

  false
}
