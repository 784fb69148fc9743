import ./piece { Glaze, Outline, Piece }
import ./point { origin, point }
import ./samples { arrow, checkerboard, pin, plain, square_outline }

fn with_piece(take pattern: Pattern, spot: Point, glaze: Glaze, inlay: Outline) -> Pattern {
  pattern.lay(spot, Piece { outline: square_outline, glaze, inlay })
  pattern
}

const lopsided: Outline = [point(600, 0), point(-300, 300), point(-300, -100)]
const level = Mark.mirror(origin, :level)

fn with_arrow() -> Pattern { with_piece(plain(), origin, :ivory, arrow) }

test "a lopsided detail that costs only the level mirrors is a near miss" {
  spoiled = with_piece(plain(), origin, :ivory, lopsided)
  expect NearMiss.of(with_arrow(), spoiled, origin, level)?.changed_spots() == [origin]
}

test "a pair is refused if the symmetry survives, or was never there" {
  expect NearMiss.of(with_arrow(), with_piece(plain(), origin, :cobalt, arrow), origin, level)
    is none
  spoiled = with_piece(plain(), origin, :ivory, lopsided)
  expect NearMiss.of(with_arrow(), spoiled, origin, :mirror(origin, :upright)) is none
}

test "a pair is refused if it differs by two things" {
  recolored_too = with_piece(plain(), origin, :cobalt, lopsided)
  expect NearMiss.of(with_arrow(), recolored_too, origin, level) is none
  another_too = with_piece(with_piece(plain(), origin, :ivory, lopsided), pin(2, 0), :cobalt, [])
  expect NearMiss.of(with_arrow(), another_too, origin, level) is none
}

test "a pair is refused if other kinds of symmetry go too" {
  expect NearMiss.of(plain(), checkerboard(), pin(2, 0), :mirror(pin(1, 0), :upright)) is none
  one_dark = with_piece(plain(), origin, :cobalt, [])
  lopsided_dark = with_piece(plain(), origin, :cobalt, lopsided)
  expect NearMiss.of(one_dark, lopsided_dark, origin, level) is none
}

test "a pair is refused if the repeat grows as well" {
  var arrows = plain()
  for spot in arrows.grid.cells() { arrows = with_piece(arrows, spot, :ivory, arrow) }
  one_lopsided = with_piece(arrows, origin, :ivory, lopsided)
  expect NearMiss.of(arrows, one_lopsided, origin, level) is none
}
