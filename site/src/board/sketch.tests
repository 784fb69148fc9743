import random
import ../making/maker
import ../making/plan { Plan }
import ../making/puzzle
import ../making/recipe { recipes }
import ../making/vector { polar }
import ../rules/pattern { Pattern }
import ../rules/point { origin }
import ../rules/samples { pin }
import ../rules/skill { Skill, Slip }
import ../rules/survey { Survey }

fn at(x: F64, y: F64) -> Vector { Vector { x, y } }

test "a turn snaps to the nearest pin, even from off the board" {
  var sketch = Sketch(:turn(:half))
  expect sketch.place(at(0.6, -0.9), :square) == Mark.turn(pin(1, -2), :half)
  expect sketch.place(at(9.0, 0.1), :square) == Mark.turn(pin(4, 0), :half)
  expect sketch.place(at(0.5, 0.3), :honeycomb) == Mark.turn(point(1200, 1200), :half)
}

test "a mirror snaps to the nearest of its grid's directions" {
  (grid, aim, slope) = each(
    (Grid.square, at(-1.0, 0.2), Slope.level),
    (Grid.square, at(1.0, -0.6), Slope.rising),
    (Grid.honeycomb, at(1.0, -0.6), Slope.gentle_rise),
    (Grid.honeycomb, at(-0.5, -0.9), Slope.steep_fall),
  )

  var sketch = Sketch(:mirror)
  expect sketch.place(at(0.05, 0.0), grid) is none
  expect sketch.place(aim, grid) == Mark.mirror(origin, slope) and sketch.pins.is_empty()
}

test "a drag from any pin, either way along any of its grid's lines, marks that mirror" {
  grid = each(Grid.square, Grid.honeycomb)
  length = each(0.5, -0.5, 3.0, -3.0)
  for through in pins_on_board(grid) {
    for slope in grid.slopes() {
      var sketch = Sketch(:mirror)
      from = on_wall(through, grid)
      expect sketch.place(from, grid) is none
      expect sketch.place(from + polar(length, F64(slope.degrees)), grid)
        == Mark.mirror(through, slope)
    }
  }
}

type Reach = Int where 50 <= it <= 400

// It tries every whole degree, and a hair to each side. `reach` is in hundredths of a cell.
test "an aim marks the mirror that it's within the limit of, or else nothing" (
  grid: Grid,
  which: u8,
  reach: Reach,
) {
  (spacing, limit) = if grid == :square { (45, 15.0) } else { (30, 10.0) }
  through = pins_on_board(grid)[Int(which) % pins_on_board(grid).size]
  from = on_wall(through, grid)
  for whole in 0..360 {
    for hair in [-0.01, 0.0, 0.01] {
      nearest = (whole + spacing / 2) / spacing * spacing
      slope = Slope.all.first_where(slope => slope.degrees == nearest % 180)
      is_close = (F64(whole - nearest) + hair).abs() <= limit
      expected = if is_close { slope.map(close => Mark.mirror(through, close)) } else { none }

      var sketch = Sketch(:mirror)
      _ = sketch.place(from, grid)
      aim = from + polar(F64(reach) / 100.0, F64(whole) + hair)
      expect sketch.preview(aim, grid) == expected
      expect sketch.is_astray(aim, grid) == not is_close
      expect sketch.place(aim, grid) == expected and sketch.pins.is_empty()
    }
  }
}

test "a patch takes three corners that aren't in a line, and a pin can be taken back" {
  var sketch = Sketch(:repeat)
  for aim in [at(0.0, 0.0), at(0.5, 0.0), at(0.5, 0.0), at(1.0, 0.0), at(2.0, 0.0)] {
    expect sketch.place(aim, :square) is none
  }

  expect sketch.pins == [pin(0, 0), pin(2, 0)]
  expect sketch.place(at(1.5, 1.0), :square)
    == Mark.repeat(Patch { corner: origin, across: pin(2, 0), down: pin(1, 2) })
}

test "the arrow keys reach every pin" {
  grid = each(Grid.square, Grid.honeycomb)
  var reached: List<Point> = [origin], done = 0
  while done < reached.size {
    for quarter in 0..4 {
      next = next_pin(reached[done], polar(1.0, F64(90 * quarter)), grid)
      if not reached.has(next) { reached.push(next) }
    }

    done += 1
  }

  expect reached.size == pins_on_board(grid).size
}

test "every answer can be marked with the board's pins" {
  index = each(0..recipes.size)
  var rng = random.new(index)
  pattern = maker.make(recipes[index], edit rng).pattern
  for answer in Survey(pattern).answers {
    needed: List<Point> = match answer {
      :mirror(place, _) | :turn(place, _) => [place]
      :glide(place, _, _) => [place, place.plus(answer.slide_along(pattern.grid))]
      :repeat(patch) => patch.corners()
    }

    expect needed.all(place => pins_on_board(pattern.grid).has(place))
  }
}

fn glide(from: Vector, to: Vector, grid: Grid) -> Mark? {
  var sketch = Sketch(:glide)
  expect sketch.place(from, grid) is none
  preview = sketch.preview(to, grid)
  expect sketch.place(to, grid) == preview and sketch.pins.is_empty()
  preview
}

test "a slide ends at the nearest pin on its line, or the shorter way in a tie" {
  cases: List<(Vector, Vector, Mark?)> = [
    (at(0.5, 0.0), at(0.6, 0.9), :glide(pin(1, 0), :upright, cell)),
    (at(0.0, 0.0), at(-0.76, 0.0), :glide(origin, :level, -cell)),
    (at(0.0, 0.0), at(-0.75, 0.0), :glide(origin, :level, -cell / 2)),
    (at(0.0, 0.0), at(0.75, 0.1), :glide(origin, :level, cell / 2)),
    (at(0.0, 0.0), at(1.5, 1.0), :glide(origin, :falling, cell)),
    (at(1.0, 0.0), at(9.0, 0.0), :glide(pin(2, 0), :level, cell)),
    // In these, her first pin is the nearest on the line.
    (at(0.5, 0.0), at(0.5, 0.2), none),
    (at(0.0, 0.0), at(0.3, 0.2), none),
    (at(2.0, 0.0), at(2.9, 0.0), none),
  ]
  for (from, to, expected) in cases { expect glide(from, to, :square) == expected }
}

test "a glide is aimed as a mirror is, and ends at the nearest pin along that line" (
  grid: Grid,
  which: u8,
  reach: Reach,
) {
  through = pins_on_board(grid)[Int(which) % pins_on_board(grid).size]
  from = on_wall(through, grid)
  for degrees in 0..360 by 5 {
    aim = from + polar(F64(reach) / 100.0, F64(degrees))
    made = glide(from, aim, grid)
    some(:mirror(_, slope)) = Sketch { tool: :mirror, pins: [through] }.preview(aim, grid) else {
      expect made is none and Sketch { tool: :glide, pins: [through] }.is_astray(aim, grid)
      continue
    }

    normal = polar(1.0, F64(slope.degrees + 90))
    ends = pins_on_board(grid).filter(end => (on_wall(end, grid) - from).dot(normal).abs() < 0.001)
    least = ends.map(end => (on_wall(end, grid) - aim).length()).min() else 0.0
    nearest = ends.filter(end => (on_wall(end, grid) - aim).length() < least + 0.000001)
    expected = nearest.min_by(end => grid.length_squared(end.minus(through)))
    expect made.map(mark => through.plus(mark.slide_along(grid)))
      == if expected == through { none } else { expected }
  }
}

test "each glide to find can be dragged on the board, in either of a near miss's patterns" (
  skill: Skill,
  seed: u32,
) {
  set_time_limit(120s)
  plan = Plan.newest(:near_miss(Slip { skill, way: :missed }), seed)
  pair = puzzle.make(plan).trick?.pair else panic("the search gave up")
  for pattern in [pair.whole, pair.spoiled] { expect_glides_can_be_dragged(pattern) }
}

test "that holds for every recipe too" {
  index = each(0..recipes.size)
  for seed in 0..4 {
    var rng = random.new(seed)
    expect_glides_can_be_dragged(maker.make(recipes[index], edit rng).pattern)
  }
}

fn expect_glides_can_be_dragged(pattern: Pattern) {
  for answer in Survey(pattern).answers {
    :glide(from, _, _) = answer else continue
    to = from.plus(answer.slide_along(pattern.grid))
    expect glide(on_wall(from, pattern.grid), on_wall(to, pattern.grid), pattern.grid) == answer
  }
}
