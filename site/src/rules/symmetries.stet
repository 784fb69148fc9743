// Finds a pattern's symmetries from its pieces alone, knowing nothing of how it was made.
import ./blocks
import ./motion { Facing, Motion, carrying, unturned }
import ./pattern { Pattern }
import ./point { Point }

// Every symmetry that keeps to the grid, with one motion for all that differ by whole blocks.
pub fn all(pattern: Pattern) -> List<Motion> {
  pattern.grid.facings().flat_map(facing => {
    shifts(pattern, facing).map(shift => Motion { facing, shift })
  })
}

// The slides within one block that carry the pattern onto itself, the slide of nothing included.
pub fn slides(pattern: Pattern) -> List<Point> { shifts(pattern, unturned) }

// A symmetry has to carry the first piece onto some piece, so only those shifts need trying.
fn shifts(pattern: Pattern, facing: Facing) -> List<Point> {
  claim every shift in result { pattern.fits(Motion { facing, shift }) }
  claim every shift: Point {
    if pattern.fits(Motion { facing, shift }) returns true {
      pattern.pieces.is_empty() or result.has(pattern.grid.wrap(shift))
    }
  }

  spots = pattern.pieces.keys()
  first = spots.first() else return []
  grid = pattern.grid
  candidates = spots.map(spot => grid.wrap(carrying(facing, first, spot).shift))
  found = candidates.filter(shift => pattern.fits(Motion { facing, shift }))

  // A shift that fits lands the first piece on one of the spots, and so it's among the candidates.
  prove pattern.pieces.has(first)
  prove every shift: Point {
    if pattern.fits(Motion { facing, shift }) returns true { found.has(grid.wrap(shift)) }
  } by {
    spec motion = Motion { facing, shift }
    prove pattern.carries(motion, first)
    spec landing = grid.wrap(motion.apply(first))
    prove spots.has(landing)
    blocks.landing_gives_shift(grid, motion, first)
    prove candidates.has(grid.wrap(shift))
    whole_blocks_make_no_difference(pattern, motion)
    prove pattern.fits(grid.reduce(motion))
  }

  found
}

proof fn whole_blocks_make_no_difference(pattern: Pattern, motion: Motion) {
  claim if pattern.fits(motion) returns true {
    if pattern.fits(pattern.grid.reduce(motion)) returns does_fit { does_fit }
  }

  spec reduced = pattern.grid.reduce(motion)
  prove every spot, _ in pattern.pieces {
    if pattern.carries(motion, spot) returns true {
      if pattern.carries(reduced, spot) returns is_carried { is_carried }
    }
  } by {
    blocks.reduced_lands_alike(pattern.grid, motion, spot)
  }
}
