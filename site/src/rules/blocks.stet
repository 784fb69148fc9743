// Lemmas that let a proof about the endless wall look at just one block.
import ./exact { Place, at }
import ./grid { Grid }
import ./motion { Facing, Motion, Unit, carrying }
import ./pattern { Pattern }
import ./point { Point }

// A motion carries the matching spots of all the blocks to spots that match.
pub proof fn move_alike(grid: Grid, motion: Motion, spot: Point) {
  claim if motion.apply(spot) returns moved {
    if motion.apply(grid.wrap(spot)) returns moved_at_home {
      grid.wrap(moved) == grid.wrap(moved_at_home)
    }
  }

  claim grid.wrap(grid.wrap(spot)) == grid.wrap(spot)

  row_wraps(grid, motion.facing.xx, motion.facing.xy, motion.shift.x, at(spot))
  row_wraps(grid, motion.facing.yx, motion.facing.yy, motion.shift.y, at(spot))
}

proof fn row_wraps(grid: Grid, a: Unit, b: Unit, shift: Int, spot: Place) {
  spec home = spot.home(grid)
  claim (a * spot.x + b * spot.y + shift).floor_mod(grid.period())
    == (a * home.x + b * home.y + shift).floor_mod(grid.period())
}

// Where one spot lands tells a motion's shift, apart from whole blocks.
pub proof fn landing_gives_shift(grid: Grid, motion: Motion, spot: Point) {
  claim if motion.apply(spot) returns landing {
    if carrying(motion.facing, spot, grid.wrap(landing)) returns found {
      grid.wrap(found.shift) == grid.wrap(motion.shift)
    }
  }
}

// Motions that differ by whole blocks carry a spot to places that match.
pub proof fn reduced_lands_alike(grid: Grid, motion: Motion, spot: Point) {
  claim if motion.apply(spot) returns landing {
    if grid.reduce(motion).apply(spot) returns other { grid.wrap(landing) == grid.wrap(other) }
  }
}

pub proof fn one_block_settles_it(pattern: Pattern, facing: Facing, shift: Place) {
  claim pattern.has_symmetry(facing, shift) == every spot, _ in pattern.pieces {
    pattern.is_like_at(at(spot), at(spot).faced(facing).plus(shift), facing)
  }

  unfold pattern.has_symmetry(facing, shift)
  prove every place: Place {
    home = at(place.home(pattern.grid))
    pattern.is_like_at(place, place.faced(facing).plus(shift), facing)
      == pattern.is_like_at(home, home.faced(facing).plus(shift), facing)
  } by {
    lands_as_its_home_does(pattern.grid, facing, shift, place)
  }
}

proof fn lands_as_its_home_does(grid: Grid, facing: Facing, shift: Place, place: Place) {
  spec home = at(place.home(grid))
  claim home.home(grid) == place.home(grid)
  claim home.faced(facing).plus(shift).home(grid) == place.faced(facing).plus(shift).home(grid)

  row_wraps(grid, facing.xx, facing.xy, shift.x, place)
  row_wraps(grid, facing.yx, facing.yy, shift.y, place)
}
