// These check the judge against the picture, with ruler and compass and none of the judge's code.
import random { Rng }
import ../making/maker
import ../making/plan { Plan }
import ../making/puzzle
import ../making/recipe { recipes }
import ../making/vector { polar }
import ../rules/grid { Slope, Turn }
import ../rules/mark { Mark, Patch }
import ../rules/skill { Skill, Slip }
import ../rules/survey { Survey }

// A disk of this radius holds every piece of a block.
const block_radius = 1.8
const tolerance = 0.004

data Shape { glaze: Glaze, corners: List<Vector>, middle: Vector }

fn read_place(text: Str) -> Vector {
  (x, y) = text.cut(' ')
  Vector { x: x.to_float() else panic("no x"), y: y?.to_float() else panic("no y") } / scale
}

fn read_shapes(pattern: Pattern) -> List<Shape> {
  var found = List<Shape>()
  for coat in coats(pattern, Area { half_width: 4.0 }) {
    for part in coat.path.replace("M", "").split('Z') {
      if part.is_empty() { continue }
      corners = part.split('L').list().map(read_place)
      var total = Vector {}
      for corner in corners { total += corner }
      found.push(Shape { glaze: coat.glaze, corners, middle: total / F64(corners.size) })
    }
  }

  found
}

fn is_close(a: Vector, b: Vector) -> Bool { (a - b).dot(a - b) < tolerance * tolerance }

fn all_land(shapes: [Shape], near: Vector, move: fn(Vector) -> Vector) -> Bool {
  shapes.all(shape => {
    if (shape.middle - near).length() > block_radius { return true }
    middle = move(shape.middle)
    shapes.any(other => {
      is_close(other.middle, middle)
        and other.glaze == shape.glaze
        and other.corners.size == shape.corners.size
        and shape.corners.all(corner => other.corners.any(there => is_close(there, move(corner))))
    })
  })
}

// How far it is from one star to the next along a line.
fn step_length(slope: Slope, grid: Grid) -> F64 {
  if grid == :square {
    return if slope.degrees % 90 == 0 { 1.0 } else { 2.0.sqrt() }
  }

  if slope.degrees % 60 == 0 { 1.0 } else { 3.0.sqrt() }
}

fn looks_right(mark: Mark, grid: Grid, shapes: [Shape]) -> Bool {
  match mark {
    :mirror(through, slope) => {
      (pin, normal) = (on_wall(through, grid), polar(1.0, F64(slope.degrees + 90)))
      all_land(shapes, pin, place => place - normal * (2.0 * normal.dot(place - pin)))
    }
    :glide(through, slope, reach) => {
      (pin, normal) = (on_wall(through, grid), polar(1.0, F64(slope.degrees + 90)))
      step = polar(F64(reach) / 3600.0 * step_length(slope, grid), F64(slope.degrees))
      all_land(shapes, pin - step * 0.5, place => {
        place - normal * (2.0 * normal.dot(place - pin)) + step
      })
    }
    :turn(center, turn) => {
      pin = on_wall(center, grid)
      all_land(shapes, pin, place => pin + (place - pin).turned(360.0 / F64(turn.order)))
    }
    :repeat(patch) => [patch.across, patch.down].all(side => {
      step = on_wall(side, grid)
      all_land(shapes, step * -0.5, place => place + step)
    })
  }
}

// Marks of every kind at a few pins, including those that the grid doesn't allow.
fn guesses(grid: Grid, edit rng: Rng) -> List<Mark> {
  var marks = List<Mark>()
  for pin in grid.pins() {
    place = pin.plus(point(rng.between(-1, 0), rng.between(-1, 0)).times(3600))
    marks += Slope.all.map(slope => Mark.mirror(place, slope))
    marks += Turn.all.map(turn => Mark.turn(place, turn))
    marks += Slope.all.map(slope => Mark.glide(place, slope, rng.between(-3, 3) * 1800))
    across = point(rng.between(1, 4), rng.between(-1, 1) * 2).times(1800)
    marks.push(:repeat(Patch { corner: place, across, down: point(0, rng.between(1, 2) * 3600) }))
  }

  marks
}

fn check_against_the_picture(pattern: Pattern, edit rng: Rng) {
  shapes = read_shapes(pattern)
  survey = Survey(pattern)
  for mark in survey.answers + guesses(pattern.grid, edit rng) {
    is_right = mark.is_right(pattern)
    expect (mark, is_right) == (mark, looks_right(mark, pattern.grid, shapes))

    // A false patch or glide can be larger than the answer that it's tried beside.
    is_listed = survey.answers.any(answer => survey.includes(answer, mark))
    expect match mark {
      :mirror(..) | :turn(..) => is_listed == is_right
      :glide(through, slope, _) =>
        not is_right or is_listed != looks_right(:mirror(through, slope), pattern.grid, shapes)
      :repeat(_) => true
    }
  }
}

test "a mark is right exactly when it carries the drawn shapes onto their like" {
  set_time_limit(120s)
  index = each(0..recipes.size)
  var rng = random.new(100 + index)
  check_against_the_picture(maker.make(recipes[index], edit rng).pattern, edit rng)
}

test "that holds for near misses too" {
  set_time_limit(120s)
  slip = Slip { skill: Skill.all[each(0..Skill.all.size)], way: :imagined }
  var rng = random.new(1)
  made = puzzle.make(Plan.of_edition(1, :near_miss(slip), 3))
  check_against_the_picture(made.pattern, edit rng)
}
