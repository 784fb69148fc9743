// A pattern that covers an endless wall, and the judge of whether a motion fits it.
import ./blocks
import ./exact { Place, at }
import ./grid { Axis, Grid }
import ./motion { Facing, Motion, unturned }
import ./piece { Piece }
import ./point { Point }

// It holds the pieces of one block, each by the place of its center.
pub type Pattern { pub readonly grid: Grid, pub readonly pieces: Map<Point, Piece> }
  claim every spot, _ in @pieces { @grid.wrap(spot) == spot }

pub fn Pattern.new(grid: Grid) -> Pattern { Pattern { grid, pieces: Map() } }

// The piece whose center is at this spot, anywhere on the wall.
pub fn Pattern.piece_at(self, spot: Point) -> read Piece? { @pieces.get(@grid.wrap(spot)) }

// Lays a piece here and in every other block, in place of any that was there.
pub fn Pattern.lay(edit self, spot: Point, take piece: Piece) { @pieces[@grid.wrap(spot)] = piece }

// Whether a copy with this facing, and then shifted, has every piece of the wall on its like.
pub spec fn Pattern.has_symmetry(self, facing: Facing, shift: Place) -> Bool {
  opaque
  every place: Place { @is_like_at(place, place.faced(facing).plus(shift), facing) }
}

pub spec fn Pattern.repeats_by(self, step: Place) -> Bool { @has_symmetry(unturned, step) }

// Whether some slide that fits takes the origin onto the line that runs this way through a place.
pub spec fn Pattern.reaches_line(self, through: Place, along: Place) -> Bool {
  opaque
  any step: Place { @repeats_by(step) and along.cross(through.minus(step)) == 0 }
}

// Whether a copy that's pinned at this place fits when it's given this facing.
pub spec fn Pattern.pivots(self, facing: Facing, pin: Place) -> Bool {
  @has_symmetry(facing, pin.minus(pin.faced(facing)))
}

// Whether a copy fits when it's flipped over the line through this pin, and then slid so many of
// the line's own steps along it.
pub spec fn Pattern.glides(self, line: Axis, pin: Place, reach: Int) -> Bool {
  @has_symmetry(line.flip, pin.minus(pin.faced(line.flip)).plus(at(line.along).times(reach)))
}

// Whether the piece at `from`, if there is one, is like the one at `to` when given this facing.
pub spec fn Pattern.is_like_at(self, from: Place, to: Place, facing: Facing) -> Bool {
  if @pieces.get(from.home(@grid)) is some(piece) {
    @pieces.get(to.home(@grid)) is some(other) and piece.is_like(other, facing)
  }
}

// Whether the piece at this spot, if there is one, is carried onto one that's just like it.
pub fn Pattern.carries(self, motion: Motion, spot: Point) -> Bool {
  claim result
    == @is_like_at(at(spot), at(spot).faced(motion.facing).plus(at(motion.shift)), motion.facing)

  piece = @piece_at(spot) else return true
  other = @piece_at(motion.apply(spot)) else return false
  piece.lands_on(other, motion.facing)
}

// Whether the motion is a symmetry. Looking at one block settles it for the whole wall.
pub fn Pattern.fits(self, motion: Motion) -> Bool {
  claim result == @has_symmetry(motion.facing, at(motion.shift))

  proof blocks.one_block_settles_it(self, motion.facing, at(motion.shift))
  @pieces.all((spot, _) => @carries(motion, spot))
}

// The centers of the block's pieces that the motion doesn't carry onto their like.
pub fn Pattern.misfits(self, motion: Motion) -> List<Point> {
  claim result.is_empty() == @fits(motion)
  claim every spot in result { not @carries(motion, spot) }

  @pieces.keys().filter(spot => not @carries(motion, spot))
}
