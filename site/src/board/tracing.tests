import ../making/plan { Plan }
import ../making/puzzle
import ../rules/grid { Turn }
import ../rules/mark { Patch }
import ../rules/piece { Piece }
import ../rules/point { origin, point }
import ../rules/samples { arrow, checkerboard, pin, plain, square_outline, squares, stripes }
import ../rules/skill { Skill, Slip }
import ./sketch { pins_on_board }

test "a mismatch names the fault, and the pieces that are landed on" {
  one_dark = squares([:cobalt, :ivory, :ivory, :ivory])
  found = mismatch(:turn(pin(1, 1), :quarter), one_dark) else panic("that turn doesn't fit")
  expect found.clashes[..2] == [
    Clash { spot: pin(2, 0), fault: :color(:cobalt, :ivory) },
    Clash { spot: pin(0, 0), fault: :color(:ivory, :cobalt) },
  ]

  // Under the copy, there are four more in the next repeats.
  expect found.clashes.size == 6 and found.fault == :color(:cobalt, :ivory)
  expect mismatch(:turn(pin(1, 0), :quarter), plain()) == Mismatch { fault: :shape }
  expect mismatch(:turn(origin, :sixth), plain()) == Mismatch { fault: :off_grid }
  expect mismatch(:turn(origin, :quarter), one_dark) is none

  var inlaid = plain()
  inlaid.lay(origin, Piece { outline: square_outline, glaze: :ivory, inlay: arrow })
  fault = Fault.detail([point(-600, 0), point(300, -300), point(300, 300)])
  expect mismatch(:turn(origin, :half), inlaid)
    == Mismatch { fault, clashes: [Clash { spot: origin, fault }] }
}

test "a line between a checkerboard's columns is a glide, and one between stripes isn't" {
  expect is_mirror_that_glides(:mirror(pin(1, 0), :upright), checkerboard())
  expect not is_mirror_that_glides(:mirror(pin(1, 0), :upright), stripes())
}

test "the copy slides along each side of a patch in turn, and stops at one that fails" {
  mark = Mark.repeat(Patch { corner: origin, across: pin(0, 2), down: pin(4, 0) })
  both = legs(mark, stripes())
  expect transform(mark, Vector {}, both, 0.5) == "translate(0 200)"
  expect transform(mark, Vector {}, both, 1.0) == "translate(400 200)"
  expect transform(mark, Vector {}, legs(mark, checkerboard()), 1.0) == "translate(0 200)"
}

test "for a glide, the copy flips and then slides" {
  mark = Mark.glide(pin(1, 0), :upright, -3600)
  (progress, width, y) =
    each((0.0, 1, 0), (0.25, 0, 0), (0.5, -1, 0), (0.75, -1, -100), (1.0, -1, -200))
  expect transform(mark, Vector { x: 0.5 }, legs(mark, stripes()), progress)
    == "translate(0 {y}) translate(100 0) rotate(90) scale(1 {width}) rotate(-90) translate(-100 0)"
}

test "a false mark on any pin has a fault to show, even at the board's edge" {
  (skill, seed) = each((Skill.quarter_turn, u32(4)), (Skill.third_turn, u32(1)))
  pattern =
    puzzle.make(Plan.of_edition(1, :near_miss(Slip { skill, way: :imagined }), seed)).pattern
  for place in pins_on_board(pattern.grid) {
    marks = pattern.grid.slopes().map(slope => Mark.mirror(place, slope))
      + pattern.grid.slopes().map(slope => Mark.glide(place, slope, 4 * 3600))
      + Turn.all.map(turn => Mark.turn(place, turn))
      + [Mark.repeat(Patch { corner: place, across: place.times(-2), down: pin(0, 2) })]
    for mark in marks {
      expect (mismatch(mark, pattern) is none) == mark.is_right(pattern)
    }
  }
}
