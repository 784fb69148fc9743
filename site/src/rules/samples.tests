// Patterns for the tests that are simple enough to work out by hand.
import ./mark { Mark }
import ./pattern { Pattern }
import ./piece { Glaze, Outline, Piece }
import ./point { Point, cell, point }
import ./round { Round }
import ./skill { Skill, skill_for }
import ./survey { Survey }

pub const half = cell / 2

pub const square_outline: Outline = [
  point(half, half),
  point(-half, half),
  point(-half, -half),
  point(half, -half),
]

// Its only symmetry is the level mirror through its center.
pub const arrow: Outline = [point(600, 0), point(-300, 300), point(-300, -300)]

// The block has four square tiles, centered on the corners of the cells, in reading order.
pub fn squares(glazes: [Glaze]) -> Pattern {
  var pattern = Pattern(:square)
  for i, spot in pattern.grid.cells() {
    pattern.lay(spot, Piece { outline: square_outline, glaze: glazes[i] })
  }

  pattern
}

pub fn plain() -> Pattern { squares([:ivory, :ivory, :ivory, :ivory]) }
pub fn checkerboard() -> Pattern { squares([:ivory, :cobalt, :cobalt, :ivory]) }

// The stripes are upright.
pub fn stripes() -> Pattern { squares([:ivory, :cobalt, :ivory, :cobalt]) }

// A point that's given in half cells.
pub fn pin(x: Int, y: Int) -> Point { point(x * half, y * half) }

// A round in which she finds everything but some skills, and makes some other marks too.
pub fn played(survey: Survey, skipping: [Skill] = [], also: [Mark] = []) -> Round {
  var round = Round(survey)
  for answer in survey.answers {
    if not skipping.has(skill_for(answer)) { _ = round.submit(answer) }
  }

  for mark in also { _ = round.submit(mark) }
  round
}

// It doesn't fit the checkerboard.
pub const false_quarter = Mark.turn(pin(1, 1), :quarter)
