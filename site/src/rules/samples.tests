// Patterns for the tests that are simple enough to work out by hand.
import ./pattern { Pattern }
import ./piece { Glaze, Outline, Piece }
import ./point { Point, cell, point }

pub const half = cell / 2

pub const square_outline: Outline = [
  point(half, half),
  point(-half, half),
  point(-half, -half),
  point(half, -half),
]

// Its only symmetry is the level mirror through its center.
pub const arrow: Outline = [point(600, 0), point(-300, 300), point(-300, -300)]

// The block has four square tiles, centered on the corners of the cells, in reading order.
pub fn squares(glazes: [Glaze]) -> Pattern {
  var pattern = Pattern(:square)
  for i, spot in pattern.grid.cells() {
    pattern.lay(spot, Piece { outline: square_outline, glaze: glazes[i] })
  }

  pattern
}

pub fn plain() -> Pattern { squares([:ivory, :ivory, :ivory, :ivory]) }
pub fn checkerboard() -> Pattern { squares([:ivory, :cobalt, :cobalt, :ivory]) }

// The stripes are upright.
pub fn stripes() -> Pattern { squares([:ivory, :cobalt, :ivory, :cobalt]) }

// A point that's given in half cells.
pub fn pin(x: Int, y: Int) -> Point { point(x * half, y * half) }
