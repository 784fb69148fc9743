// A pattern that covers an endless wall, and the judge of whether a motion fits it.
import ./blocks
import ./grid { Grid }
import ./motion { Motion }
import ./piece { Piece }
import ./point { Point }

// It holds the pieces of one block, each by the place of its center.
pub type Pattern { pub readonly grid: Grid, pub readonly pieces: Map<Point, Piece> }
  claim every spot, _ in @pieces { @grid.wrap(spot) == spot }

pub fn Pattern.new(grid: Grid) -> Pattern { Pattern { grid, pieces: Map() } }

// The piece whose center is at this spot, anywhere on the wall.
pub fn Pattern.piece_at(self, spot: Point) -> read Piece? { @pieces.get(@grid.wrap(spot)) }

// Lays a piece here and in every other block, in place of any that was there.
pub fn Pattern.lay(edit self, spot: Point, take piece: Piece) { @pieces[@grid.wrap(spot)] = piece }

// Whether the piece at this spot, if there is one, is carried onto one that's just like it.
pub fn Pattern.carries(self, motion: Motion, spot: Point) -> Bool {
  piece = @piece_at(spot) else return true
  other = @piece_at(motion.apply(spot)) else return false
  piece.lands_on(other, motion.facing)
}

// Whether the motion is a symmetry. Looking at one block settles it for the whole wall.
pub fn Pattern.fits(self, motion: Motion) -> Bool {
  claim result == every spot: Point {
    if @carries(motion, spot) returns is_carried { is_carried }
  }

  prove every spot: Point {
    if @carries(motion, spot) returns here {
      if @carries(motion, @grid.wrap(spot)) returns at_home { here == at_home }
    }
  } by {
    blocks.move_alike(@grid, motion, spot)
  }

  @pieces.all((spot, _) => @carries(motion, spot))
}

// The centers of the block's pieces that the motion doesn't carry onto their like.
pub fn Pattern.misfits(self, motion: Motion) -> List<Point> {
  claim result.is_empty() == @fits(motion)
  claim every spot in result { not @carries(motion, spot) }

  @pieces.keys().filter(spot => not @carries(motion, spot))
}
