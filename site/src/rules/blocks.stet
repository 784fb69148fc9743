// Lemmas that let a proof about the endless wall look at just one block.
import ./exact { Place, at }
import ./grid { Grid }
import ./motion { Facing, Unit }
import ./pattern { Pattern }
import ./point { Point }

proof fn row_wraps(grid: Grid, a: Unit, b: Unit, shift: Int, spot: Place) {
  spec home = spot.home(grid)
  claim (a * spot.x + b * spot.y + shift).floor_mod(grid.period())
    == (a * home.x + b * home.y + shift).floor_mod(grid.period())
}

// A symmetry lands a piece on one of the block's, and which one tells its shift.
pub proof fn landing_gives_shift(pattern: Pattern, facing: Facing, shift: Point, spot: Point) {
  require pattern.has_symmetry(facing, at(shift)), pattern.pieces.has(spot)

  spec landing = at(spot).faced(facing).plus(at(shift)).home(pattern.grid)
  claim pattern.pieces.has(landing)
  claim at(landing).minus(at(spot).faced(facing)).home(pattern.grid) == pattern.grid.wrap(shift)
}

pub proof fn one_block_settles_it(pattern: Pattern, facing: Facing, shift: Place) {
  claim pattern.has_symmetry(facing, shift) == every spot, _ in pattern.pieces {
    pattern.is_like_at(at(spot), at(spot).faced(facing).plus(shift), facing)
  }

  prove every place: Place {
    home = at(place.home(pattern.grid))
    pattern.is_like_at(place, place.faced(facing).plus(shift), facing)
      == pattern.is_like_at(home, home.faced(facing).plus(shift), facing)
  } by {
    lands_as_its_home_does(pattern.grid, facing, shift, place)
  }
}

proof fn lands_as_its_home_does(grid: Grid, facing: Facing, shift: Place, place: Place) {
  spec home = at(place.home(grid))
  claim home.home(grid) == place.home(grid)
  claim home.faced(facing).plus(shift).home(grid) == place.faced(facing).plus(shift).home(grid)

  row_wraps(grid, facing.xx, facing.xy, shift.x, place)
  row_wraps(grid, facing.yx, facing.yy, shift.y, place)
}
