// Finds a pattern's symmetries from its pieces alone, knowing nothing of how it was made.
import ./grid { Grid }
import ./motion { Facing, Motion, carrying, unturned }
import ./pattern { Pattern }
import ./point { Point }

// Every symmetry that keeps to the grid, with one motion for all that differ by whole blocks.
pub fn all(pattern: Pattern) -> List<Motion> {
  pattern.grid.facings().flat_map(facing => {
    shifts(pattern, facing).map(shift => Motion { facing, shift })
  })
}

// The slides within one block that carry the pattern onto itself, the slide of nothing included.
pub fn slides(pattern: Pattern) -> List<Point> { shifts(pattern, unturned) }

// A symmetry has to carry the first piece onto some piece, so only those shifts need trying.
fn shifts(pattern: Pattern, facing: Facing) -> List<Point> {
  claim every shift in result { pattern.fits(Motion { facing, shift }) }
  claim every shift: Point {
    if pattern.fits(Motion { facing, shift }) returns true {
      pattern.pieces.is_empty() or result.has(pattern.grid.wrap(shift))
    }
  }

  spots = pattern.pieces.keys()
  first = spots.first() else return []
  grid = pattern.grid
  candidates = spots.map(spot => grid.wrap(carrying(facing, first, spot).shift))
  found = candidates.filter(shift => pattern.fits(Motion { facing, shift }))
  prove pattern.pieces.has(first)
  prove every shift: Point {
    if pattern.fits(Motion { facing, shift }) returns true { found.has(grid.wrap(shift)) }
  } by {
    spec motion = Motion { facing, shift }
    prove pattern.carries(motion, first)
    spec landing = grid.wrap(motion.apply(first))
    prove pattern.pieces.has(landing)
    prove spots.has(landing)
    landing_gives_shift(grid, motion, first)
    prove grid.wrap(carrying(facing, first, landing).shift) == grid.wrap(shift)
    prove candidates.has(grid.wrap(shift))
    whole_blocks_make_no_difference(pattern, motion)
    prove pattern.fits(grid.reduce(motion))
  }

  found
}

proof fn landing_gives_shift(grid: Grid, motion: Motion, spot: Point) {
  claim if motion.apply(spot) returns landing {
    if carrying(motion.facing, spot, grid.wrap(landing)) returns found {
      grid.wrap(found.shift) == grid.wrap(motion.shift)
    }
  }
}

proof fn whole_blocks_make_no_difference(pattern: Pattern, motion: Motion) {
  claim if pattern.fits(motion) returns true {
    if pattern.fits(pattern.grid.reduce(motion)) returns does_fit { does_fit }
  }

  spec reduced = pattern.grid.reduce(motion)
  prove every spot, _ in pattern.pieces {
    if pattern.carries(motion, spot) returns true {
      if pattern.carries(reduced, spot) returns is_carried { is_carried }
    }
  } by {
    reduced_lands_alike(pattern.grid, motion, spot)
  }
}

proof fn reduced_lands_alike(grid: Grid, motion: Motion, spot: Point) {
  claim if motion.apply(spot) returns landing {
    if grid.reduce(motion).apply(spot) returns other { grid.wrap(landing) == grid.wrap(other) }
  }
}
