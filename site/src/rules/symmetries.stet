// Finds a pattern's symmetries from its pieces alone, knowing nothing of how it was made.
import ./blocks
import ./combining
import ./exact { Place, at }
import ./motion { Facing, Motion, carrying, unturned }
import ./pattern { Pattern }
import ./point { Point }

// Every symmetry that keeps to the grid, with one motion for all that differ by whole blocks.
pub fn all(pattern: Pattern) -> List<Motion> {
  pattern.grid.facings().flat_map(facing => {
    shifts(pattern, facing).map(shift => Motion { facing, shift })
  })
}

// The slides within one block that carry the pattern onto itself, the slide of nothing included.
pub fn slides(pattern: Pattern) -> List<Point> {
  claim pattern.pieces.is_empty() or are_slides_of(pattern, result)

  shifts(pattern, unturned)
}

pub spec fn are_slides_of(pattern: Pattern, slides: [Point]) -> Bool {
  are_shifts_of(pattern, unturned, slides)
}

// Whether these shifts all fit after this facing, and every one that fits is one of them, apart
// from whole blocks.
pub spec fn are_shifts_of(pattern: Pattern, facing: Facing, listed: [Point]) -> Bool {
  (every shift in listed { pattern.has_symmetry(facing, at(shift)) }) and every step: Place {
    pattern.has_symmetry(facing, step) == listed.has(step.home(pattern.grid))
  }
}

// The shifts within one block that fit after this facing. A symmetry has to carry the first piece
// onto some piece, so only those shifts need trying.
pub fn shifts(pattern: Pattern, facing: Facing) -> List<Point> {
  claim pattern.pieces.is_empty() or are_shifts_of(pattern, facing, result)

  spots = pattern.pieces.keys()
  first = spots.first() else return []
  grid = pattern.grid
  candidates = spots.map(spot => grid.wrap(carrying(facing, first, spot).shift))
  found = candidates.filter(shift => pattern.fits(Motion { facing, shift }))

  // A shift that fits lands the first piece on one of the spots, and so it's among the candidates.
  prove pattern.pieces.has(first)
  prove every shift: Point {
    if pattern.has_symmetry(facing, at(shift)) and grid.wrap(shift) == shift { found.has(shift) }
  } by {
    blocks.landing_gives_shift(pattern, facing, shift, first)
    prove spots.has(at(first).faced(facing).plus(at(shift)).home(grid))
    prove candidates.has(shift)
  }

  prove every step: Place {
    pattern.has_symmetry(facing, step) == pattern.has_symmetry(facing, at(step.home(grid)))
  } by {
    combining.shifts_wrap(pattern, facing, step)
  }

  found
}
