import random
import ../making/maker
import ../making/recipe { recipes }
import ./motion { slide }
import ./point { cell }
import ./samples { checkerboard, half, pin, plain, stripes }

fn lengths(pattern: Pattern, slope: Slope, pins: [Point]) -> List<Int?> {
  line = axis(pattern.grid, slope) else return pins.map(_ => none)
  shifts = shifts_after(pattern, slope)
  pins.map(place => shortest_slide(pattern, slope, line, place, shifts).map(reach => reach.abs()))
}

test "a checkerboard glides between its columns, and plain tiles between their diagonals" {
  pins = [pin(0, 0), pin(1, 0)]
  expect lengths(checkerboard(), :upright, pins) == [0, cell]
  expect lengths(stripes(), :upright, pins) == [0, none]
  expect lengths(plain(), :rising, pins) == [0, half]
  expect lengths(plain(), :steep_fall, pins) == [none, none]
}

test "the shortest slide is the first that fits, when they're tried in turn" {
  index = each(0..recipes.size)
  var rng = random.new(index)
  pattern = maker.make(recipes[index], edit rng).pattern
  pins = pattern.grid.pins()
  tries = List.filled_by(36, i => i * cell / 12)
  for slope in pattern.grid.slopes() {
    line = axis(pattern.grid, slope) else panic("the grid has its slopes")
    expect lengths(pattern, slope, pins) == pins.map(place => tries.first_where(reach => {
      pattern.fits(carrying(line.flip, place, place).then(slide(line.along.times(reach))))
    }))
  }
}
