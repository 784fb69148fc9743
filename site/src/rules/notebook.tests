import ./choosing { next_lesson }
import ./mark { Mark }
import ./samples { checkerboard, false_quarter, pin, played, stripes }
import ./skill { Way }
import ./survey { Survey }

const first_lesson = Lesson.fresh(:p4m)
const quarter_trap = Lesson.near_miss(Slip { skill: :quarter_turn, way: :imagined })
const diagonal_drill = Lesson.near_miss(Slip { skill: :diagonal_mirror, way: :missed })

test "a false sighting comes before a miss, and each goes once she gets it right" {
  var notebook = Notebook()
  board = Survey(checkerboard())
  notebook.learn(first_lesson, played(board, skipping: [:diagonal_mirror], also: [false_quarter]))
  expect notebook.tally(:quarter_turn) == Tally { found: 2, imagined: 1, false_sighting_urgency: 3 }
  expect notebook.tally(:diagonal_mirror) == Tally { missed: 4, miss_urgency: 2 }
  expect next_lesson(notebook) == quarter_trap

  notebook.learn(quarter_trap, played(Survey(stripes())))
  expect next_lesson(notebook) == diagonal_drill
  notebook.learn(diagonal_drill, played(board))
  expect next_lesson(notebook) == :fresh(:p4)
  expect Skill.all.all(skill => notebook.tally(skill).miss_urgency == 0)
}

test "a false sighting isn't cleared by an ordinary pattern, or by skipping its trap" {
  var notebook = Notebook()
  notebook.learn(first_lesson, played(Survey(checkerboard()), also: [false_quarter]))
  notebook.learn(first_lesson, played(Survey(checkerboard())))
  notebook.learn(quarter_trap, Round(Survey(stripes())))
  expect notebook.tally(:quarter_turn).false_sighting_urgency == 3

  // What she missed there has waited longer, but the trap is first again after a new pattern.
  expect next_lesson(notebook) == :near_miss(Slip { skill: :upright_mirror, way: :missed })
  notebook.learn(first_lesson, played(Survey(checkerboard())))
  expect next_lesson(notebook) == quarter_trap
}

test "settling for a half turn counts as missing the quarter" {
  var notebook = Notebook()
  halves = [Mark.turn(pin(0, 0), :half), Mark.turn(pin(2, 0), :half)]
  notebook.learn(
    first_lesson,
    played(Survey(checkerboard()), skipping: [:quarter_turn], also: halves),
  )
  expect next_lesson(notebook) == :near_miss(Slip { skill: :quarter_turn, way: :missed })
}

test "glides in any direction are one kind, whose slips arise and clear like the others" {
  var notebook = Notebook()
  board = Survey(checkerboard())
  false_glides = [Mark.glide(pin(0, 0), :upright, 3600), Mark.glide(pin(1, 0), :rising, 1800)]
  notebook.learn(first_lesson, played(board, skipping: [:glide], also: false_glides))
  expect notebook.tally(:glide)
    == Tally { missed: 2, imagined: 2, miss_urgency: 2, false_sighting_urgency: 3 }
  for (way, survey) in [(Way.imagined, Survey(stripes())), (Way.missed, board)] {
    expect next_lesson(notebook) == :near_miss(Slip { skill: :glide, way })
    notebook.learn(next_lesson(notebook), played(survey))
  }

  expect notebook.tally(:glide) == Tally { found: 2, missed: 2, imagined: 2 }
}

test "a slip that she keeps making takes more than one good pattern to clear, but only a few" {
  (way, times_made, times_needed) = each(
    (Way.missed, 1, 1),
    (Way.missed, 2, 2),
    (Way.missed, 9, 3),
    (Way.imagined, 1, 1),
    (Way.imagined, 2, 2),
    (Way.imagined, 9, 2),
  )

  slip = Slip { skill: :quarter_turn, way }
  board = Survey(checkerboard())
  var notebook = Notebook()
  for _ in 0..times_made {
    notebook.learn(first_lesson, played(board, skipping: [:quarter_turn], also: [false_quarter]))
  }

  for _ in 0..times_needed {
    expect notebook.urgency(slip) > 0
    notebook.learn(:near_miss(slip), played(board))
  }

  expect notebook.urgency(slip) == 0
}
