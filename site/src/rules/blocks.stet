// Lemmas that let a proof about the endless wall look at just one block.
import ./grid { Grid }
import ./motion { Motion, Unit, carrying }
import ./point { Point }

// A motion carries the matching spots of all the blocks to spots that match.
pub proof fn move_alike(grid: Grid, motion: Motion, spot: Point) {
  claim if motion.apply(spot) returns moved {
    if motion.apply(grid.wrap(spot)) returns moved_at_home {
      grid.wrap(moved) == grid.wrap(moved_at_home)
    }
  }

  claim grid.wrap(grid.wrap(spot)) == grid.wrap(spot)

  row_wraps(grid, motion.facing.xx, motion.facing.xy, motion.shift.x, spot)
  row_wraps(grid, motion.facing.yx, motion.facing.yy, motion.shift.y, spot)
}

proof fn row_wraps(grid: Grid, a: Unit, b: Unit, shift: Int, spot: Point) {
  spec home = grid.wrap(spot)
  claim (a * spot.x + b * spot.y + shift).floor_mod(grid.period())
    == (a * home.x + b * home.y + shift).floor_mod(grid.period())
}

// Where one spot lands tells a motion's shift, apart from whole blocks.
pub proof fn landing_gives_shift(grid: Grid, motion: Motion, spot: Point) {
  claim if motion.apply(spot) returns landing {
    if carrying(motion.facing, spot, grid.wrap(landing)) returns found {
      grid.wrap(found.shift) == grid.wrap(motion.shift)
    }
  }
}

// Motions that differ by whole blocks carry a spot to places that match.
pub proof fn reduced_lands_alike(grid: Grid, motion: Motion, spot: Point) {
  claim if motion.apply(spot) returns landing {
    if grid.reduce(motion).apply(spot) returns other { grid.wrap(landing) == grid.wrap(other) }
  }
}
