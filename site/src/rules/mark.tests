import ./piece { Piece }
import ./point { origin, point }
import ./samples { arrow, checkerboard, half, pin, plain, square_outline, stripes }

fn patch(across: Point, down: Point) -> Mark { :repeat(Patch { corner: origin, across, down }) }

test "color decides whether a mirror is right" {
  between_tiles = Mark.mirror(pin(1, 0), :upright)
  expect between_tiles.is_right(plain()) and not between_tiles.is_right(checkerboard())
  expect Mark.mirror(pin(2, 5), :upright).is_right(checkerboard())
  expect Mark.mirror(pin(0, 0), :falling).is_right(checkerboard())
  expect not Mark.mirror(pin(0, 0), :falling).is_right(stripes())
}

test "a line that only fits after a slide isn't a mirror" {
  expect not Mark.mirror(pin(1, 0), :falling).is_right(plain())
}

test "a corner of a checkerboard takes a half turn but not a quarter" {
  expect Mark.turn(pin(1, 1), :half).is_right(checkerboard())
  expect not Mark.turn(pin(1, 1), :quarter).is_right(checkerboard())
  expect Mark.turn(pin(-40, 2), :quarter).is_right(checkerboard())
  expect not Mark.turn(pin(0, 0), :third).is_right(checkerboard())
}

test "a patch has to repeat along both of its sides, and have some area" {
  expect patch(pin(2, 2), pin(4, 0)).is_right(checkerboard())
  expect not patch(pin(2, 2), pin(2, 0)).is_right(checkerboard())
  expect not patch(pin(2, 0), pin(2, 2)).is_right(checkerboard())
  expect not patch(pin(2, 2), pin(4, 4)).is_right(checkerboard())
}

test "one detail spoils the symmetries that it doesn't share" {
  var pattern = plain()
  pattern.lay(origin, Piece { outline: square_outline, glaze: :ivory, inlay: arrow })
  expect Mark.mirror(origin, :level).is_right(pattern)
  expect not Mark.mirror(origin, :upright).is_right(pattern)
  expect pattern.misfits(slide(pin(2, 0))) == [pin(0, 0), pin(2, 0)]
}

test "shape matters as well as color, even between pieces that have the same corners" {
  var pattern = plain()
  bow_tie = [point(half, half), point(-half, -half), point(-half, half), point(half, -half)]
  pattern.lay(origin, Piece { outline: bow_tie, glaze: :ivory })
  expect Mark.turn(origin, :half).is_right(pattern)
  expect not Mark.turn(origin, :quarter).is_right(pattern)
}

test "a glide needs both its flip and its slide to fit, either way along its line" {
  for reach in [2 * half, -2 * half, 6 * half] {
    expect Mark.glide(pin(1, 0), :upright, reach).is_right(checkerboard())
    expect not Mark.glide(pin(1, 0), :upright, reach).is_right(stripes())
  }

  for reach in [0, half, 4 * half] {
    expect not Mark.glide(pin(1, 0), :upright, reach).is_right(checkerboard())
  }

  expect Mark.glide(pin(1, 0), :falling, half).is_right(plain())
  expect not Mark.glide(pin(1, 0), :steep_fall, half).is_right(plain())
}
