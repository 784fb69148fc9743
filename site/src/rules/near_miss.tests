import ./motion { Facing, matrix }
import ./piece { Glaze, Outline, Piece }
import ./point { origin, point }
import ./samples { arrow, checkerboard, pin, plain, square_outline }

fn with_piece(take pattern: Pattern, spot: Point, glaze: Glaze, inlay: Outline) -> Pattern {
  pattern.lay(spot, Piece { outline: square_outline, glaze, inlay })
  pattern
}

const lopsided: Outline = [point(600, 0), point(-300, 300), point(-300, -100)]
const level = Mark.mirror(origin, :level)

fn with_arrow() -> Pattern { with_piece(plain(), origin, :ivory, arrow) }

test "a lopsided detail that costs only the level mirrors is a near miss" {
  spoiled = with_piece(plain(), origin, :ivory, lopsided)
  expect NearMiss.of(with_arrow(), spoiled, origin, level)?.changed_spots() == [origin]
}

test "a pair is refused if the symmetry survives, or was never there" {
  expect NearMiss.of(with_arrow(), with_piece(plain(), origin, :cobalt, arrow), origin, level)
    is none
  spoiled = with_piece(plain(), origin, :ivory, lopsided)
  expect NearMiss.of(with_arrow(), spoiled, origin, :mirror(origin, :upright)) is none
}

test "a pair is refused if it differs by two things" {
  recolored_too = with_piece(plain(), origin, :cobalt, lopsided)
  expect NearMiss.of(with_arrow(), recolored_too, origin, level) is none
  another_too = with_piece(with_piece(plain(), origin, :ivory, lopsided), pin(2, 0), :cobalt, [])
  expect NearMiss.of(with_arrow(), another_too, origin, level) is none
}

test "a pair is refused if other kinds of symmetry go too" {
  expect NearMiss.of(plain(), checkerboard(), pin(2, 0), :mirror(pin(1, 0), :upright)) is none
  one_dark = with_piece(plain(), origin, :cobalt, [])
  lopsided_dark = with_piece(plain(), origin, :cobalt, lopsided)
  expect NearMiss.of(one_dark, lopsided_dark, origin, level) is none
}

test "a pair is refused if the repeat grows as well" {
  var arrows = plain()
  for spot in arrows.grid.cells() { arrows = with_piece(arrows, spot, :ivory, arrow) }
  one_lopsided = with_piece(arrows, origin, :ivory, lopsided)
  expect NearMiss.of(arrows, one_lopsided, origin, level) is none
}

// Every other tile of the top row has the lopsided detail, and those between have it another way.
fn alternating(facing: Facing) -> Pattern {
  other = lopsided.map(corner => facing.apply(corner))
  with_piece(with_piece(plain(), origin, :ivory, lopsided), pin(2, 0), :ivory, other)
}

const upside_down = matrix(-1, 0, 0, -1)
const flipped = matrix(1, 0, 0, -1)

test "a pair that trades its half turns for glides is caught" {
  half_turn = Mark.turn(pin(1, 0), :half)
  pair = NearMiss.of(alternating(upside_down), alternating(flipped), pin(2, 0), half_turn)
    else panic("only half turns and glides change")
  expect pair.keeps_within(:only_glides) and not pair.keeps_within(:nothing)
  expect not pair.takes_glides()
}

test "a near miss for glides is refused if it makes a turn" {
  glide = Mark.glide(origin, :level, 3600)
  whole = alternating(flipped)
  bare = with_piece(whole, pin(2, 0), :ivory, [])
  expect NearMiss.of(whole, bare, pin(2, 0), glide)?.takes_glides() == true
  expect NearMiss.of(whole, alternating(upside_down), pin(2, 0), glide) is none
}
