import ./motion { carrying, slide }

expect Grid.square.facings().size == 8 and Grid.honeycomb.facings().size == 12
expect Grid.square.wrap(point(-1, 2 * cell)) == point(2 * cell - 1, 0)

test "a turn comes full circle after its order, and no sooner" {
  grid = each(Grid.square, Grid.honeycomb)
  for turn in Turn.all {
    step = carrying(turning(grid, turn) else continue, point(5, 7), point(5, 7))
    var total = Motion {}
    for count in 1..=turn.order {
      total = total.then(step)
      expect (total == Motion {}) == (count == turn.order)
    }
  }
}

test "motions follow one another in order, and can be undone" (x: i16, y: i16) {
  grid = each(Grid.square, Grid.honeycomb)
  place = point(x, y)
  for first_facing in grid.facings() {
    first = Motion { facing: first_facing, shift: point(3, -8) }
    expect first.then(first.inverse()) == Motion {}
    for second_facing in grid.facings() {
      second = Motion { facing: second_facing }.then(slide(point(11, 2)))
      expect first.then(second).apply(place) == second.apply(first.apply(place))
      expect grid.facings().has(first.then(second).facing)
    }
  }
}
