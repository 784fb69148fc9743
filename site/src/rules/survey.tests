import ./piece { Piece }
import ./point { cell, origin }
import ./samples { arrow, checkerboard, pin, plain, square_outline, stripes }
import ./wallpaper

fn count_mirrors(survey: Survey) -> Int { survey.answers.count(answer => answer is :mirror(..)) }

fn turn_orders(survey: Survey) -> List<Int> {
  survey.answers.filter_map(answer => if answer is :turn(_, turn) { turn.order } else { none })
}

fn repeat_in_cells(survey: Survey) -> Int? {
  if survey.answers.last() is some(:repeat(patch)) { patch.area() / (cell * cell) } else { none }
}

test "plain tiles repeat in every cell, although their block has four" {
  survey = Survey(plain())
  expect count_mirrors(survey) == 6 and turn_orders(survey) == [4, 4, 2, 2]
  expect repeat_in_cells(survey) == 1 and wallpaper.classify(survey) == :p4m
}

test "a checkerboard repeats in two cells" {
  survey = Survey(checkerboard())
  expect count_mirrors(survey) == 6 and turn_orders(survey) == [4, 4, 2, 2]
  expect repeat_in_cells(survey) == 2 and wallpaper.classify(survey) == :p4m
}

test "stripes have no diagonal mirrors or quarter turns" {
  survey = Survey(stripes())
  expect count_mirrors(survey) == 4 and turn_orders(survey) == [2, 2, 2, 2]
  expect repeat_in_cells(survey) == 2 and wallpaper.classify(survey) == :pmm
}

test "an arrow in one tile of four leaves only level mirrors" {
  var pattern = plain()
  pattern.lay(origin, Piece { outline: square_outline, glaze: :ivory, inlay: arrow })
  survey = Survey(pattern)
  expect survey.answers[..2] == [Mark.mirror(pin(0, 0), :level), Mark.mirror(pin(0, -2), :level)]
  expect survey.answers.size == 3 and repeat_in_cells(survey) == 4
  expect wallpaper.classify(survey) == :pm
}

test "a mirror is the same one wherever it's pinned along its line, or in another repeat" {
  survey = Survey(stripes())
  mirror = Mark.mirror(pin(0, 0), :upright)
  expect survey.includes(mirror, :mirror(pin(0, 3), :upright))
  expect survey.includes(mirror, :mirror(pin(-8, 1), :upright))
  expect not survey.includes(mirror, :mirror(pin(2, 0), :upright))
  expect not survey.includes(mirror, :mirror(pin(0, 0), :level))
}

test "a quarter turn includes the half turn at its center, and not the other way round" {
  survey = Survey(checkerboard())
  expect survey.includes(:turn(pin(0, 0), :quarter), :turn(pin(2, 2), :half))
  expect not survey.includes(:turn(pin(0, 0), :half), :turn(pin(2, 2), :quarter))
  expect not survey.includes(:turn(pin(0, 0), :quarter), :turn(pin(2, 0), :quarter))
}
