import random
import ./mark { Mark, Patch }
import ./samples { checkerboard, pin, stripes }
import ./survey { Survey }

const first_lesson = Lesson.fresh(:p4m)
const false_quarter = Mark.turn(pin(1, 1), :quarter)
const quarter_trap = Lesson.near_miss(Slip { skill: :quarter_turn, way: :imagined })
const diagonal_drill = Lesson.near_miss(Slip { skill: :diagonal_mirror, way: :missed })

// A round in which she finds everything but some skills, and makes some other marks too.
fn played(survey: Survey, skipping: [Skill] = [], also: [Mark] = []) -> Round {
  var round = Round(survey)
  for answer in survey.answers {
    if not skipping.has(skill_for(answer)) { _ = round.submit(answer) }
  }

  for mark in also { _ = round.submit(mark) }
  round
}

expect Set.of(course).size == Wallpaper.all.size

test "with no slips, she goes through the course and begins it again" {
  var notebook = Notebook()
  for i in 0..20 {
    expect notebook.next_lesson() == :fresh(course[i % 17])
    notebook.learn(notebook.next_lesson(), played(Survey(stripes())))
  }
}

test "a false sighting comes before a miss, and each goes once she gets it right" {
  var notebook = Notebook()
  board = Survey(checkerboard())
  notebook.learn(first_lesson, played(board, skipping: [:diagonal_mirror], also: [false_quarter]))
  expect notebook.tally(:quarter_turn) == Tally { found: 2, imagined: 1, false_sighting_urgency: 3 }
  expect notebook.tally(:diagonal_mirror) == Tally { missed: 4, miss_urgency: 2 }
  expect notebook.next_lesson() == quarter_trap

  notebook.learn(quarter_trap, played(Survey(stripes())))
  expect notebook.next_lesson() == diagonal_drill
  notebook.learn(diagonal_drill, played(board))
  expect notebook.next_lesson() == :fresh(:p4)
  expect Skill.all.all(skill => notebook.tally(skill).miss_urgency == 0)
}

test "a false sighting isn't cleared by an ordinary pattern, or by skipping its trap" {
  var notebook = Notebook()
  notebook.learn(first_lesson, played(Survey(checkerboard()), also: [false_quarter]))
  notebook.learn(first_lesson, played(Survey(checkerboard())))
  notebook.learn(quarter_trap, Round(Survey(stripes())))
  expect notebook.tally(:quarter_turn).false_sighting_urgency == 3

  // What she missed there has waited longer, but the trap is first again after a new pattern.
  expect notebook.next_lesson() == :near_miss(Slip { skill: :upright_mirror, way: :missed })
  notebook.learn(first_lesson, played(Survey(checkerboard())))
  expect notebook.next_lesson() == quarter_trap
}

test "settling for a half turn counts as missing the quarter" {
  var notebook = Notebook()
  halves = [Mark.turn(pin(0, 0), :half), Mark.turn(pin(2, 0), :half)]
  notebook.learn(
    first_lesson,
    played(Survey(checkerboard()), skipping: [:quarter_turn], also: halves),
  )
  expect notebook.next_lesson() == :near_miss(Slip { skill: :quarter_turn, way: :missed })
}

test "glides in any direction are one kind, whose slips arise and clear like the others" {
  var notebook = Notebook()
  board = Survey(checkerboard())
  false_glides = [Mark.glide(pin(0, 0), :upright, 3600), Mark.glide(pin(1, 0), :rising, 1800)]
  notebook.learn(first_lesson, played(board, skipping: [:glide], also: false_glides))
  expect notebook.tally(:glide)
    == Tally { missed: 2, imagined: 2, miss_urgency: 2, false_sighting_urgency: 3 }
  for (way, survey) in [(Way.imagined, Survey(stripes())), (Way.missed, board)] {
    expect notebook.next_lesson() == :near_miss(Slip { skill: :glide, way })
    notebook.learn(notebook.next_lesson(), played(survey))
  }

  expect notebook.tally(:glide) == Tally { found: 2, missed: 2, imagined: 2 }
}

test "someone who keeps slipping still gets a new pattern every third time" {
  var notebook = Notebook(), lessons = List<Lesson>()
  for _ in 0..7 {
    lesson = notebook.next_lesson()
    lessons.push(lesson)
    notebook.learn(lesson, played(Survey(checkerboard()), also: [false_quarter]))
  }

  trap = quarter_trap
  expect lessons == [first_lesson, trap, trap, :fresh(:p4), trap, trap, :fresh(:p6m)]
}

test "a slip that she keeps making takes more than one good pattern to clear, but only a few" {
  (way, times_made, times_needed) = each(
    (Way.missed, 1, 1),
    (Way.missed, 2, 2),
    (Way.missed, 9, 3),
    (Way.imagined, 1, 1),
    (Way.imagined, 2, 2),
    (Way.imagined, 9, 2),
  )

  slip = Slip { skill: :quarter_turn, way }
  board = Survey(checkerboard())
  var notebook = Notebook()
  for _ in 0..times_made {
    notebook.learn(first_lesson, played(board, skipping: [:quarter_turn], also: [false_quarter]))
  }

  for _ in 0..times_needed {
    expect notebook.urgency(slip) > 0
    notebook.learn(:near_miss(slip), played(board))
  }

  expect notebook.urgency(slip) == 0
}

// There's one of each kind, and none fits the checkerboard.
const false_marks: List<Mark> = [
  :mirror(pin(1, 0), :upright),
  :mirror(pin(0, 1), :level),
  :mirror(pin(1, 0), :rising),
  :mirror(pin(0, 0), :steep_fall),
  :turn(pin(1, 0), :half),
  :turn(pin(0, 0), :third),
  false_quarter,
  :turn(pin(0, 0), :sixth),
  :repeat(Patch { corner: pin(0, 0), across: pin(2, 0), down: pin(0, 2) }),
  :glide(pin(0, 0), :upright, 3600),
]

expect played(Survey(checkerboard()), also: false_marks).false_sightings().map(skill_for)
  == Skill.all

// Rule 4 as the README words it, from all the lessons that she has had.
fn lesson_by_the_rule(notebook: Notebook, history: [Lesson]) -> Lesson {
  var slips = List<Slip>()
  for way in [Way.imagined, Way.missed] { slips += Skill.all.map(skill => Slip { skill, way }) }

  slips.retain(slip => notebook.urgency(slip) > 0)
  in_a_row = history.reversed().find_where(lesson => lesson is :fresh(_)) else 0
  if slips.is_empty() or in_a_row == 2 {
    return :fresh(course[history.count(lesson => lesson is :fresh(_)) % course.size])
  }

  slips.sort_by(slip => {
    last = history.find_last_where(lesson => lesson == :near_miss(slip)) else -1
    if in_a_row == 0 { (-notebook.urgency(slip), last) } else { (last, -notebook.urgency(slip)) }
  })

  :near_miss(slips[0])
}

test "whatever her habits, each lesson follows rule 4, and no slip waits for 60 patterns" {
  seed = each(0..24)
  var rng = random.new(seed)
  board = Survey(checkerboard())

  // She has a few ways of playing, so that some slips last and others come and go.
  carelessness = F64(1 + seed % 6) / 6.0
  habits = List.filled_by(
    1 + seed % 4,
    _ => played(
      board,
      skipping: Skill.all.filter(_ => rng.chance(carelessness)),
      also: false_marks.filter(_ => rng.chance(carelessness)),
    ),
  )

  var notebook = Notebook(), history = List<Lesson>(), waits = Map<Slip, Int>()
  for _ in 0..100 {
    lesson = notebook.next_lesson()
    expect lesson == lesson_by_the_rule(notebook, history)
    for skill in Skill.all {
      for way in Way.all {
        slip = Slip { skill, way }
        is_waiting = notebook.urgency(slip) > 0 and lesson != :near_miss(slip)
        waits[slip] = if is_waiting { (waits.get(slip) else 0) + 1 } else { 0 }
      }
    }

    expect waits.all((_, wait) => wait < 60)
    history.push(lesson)
    notebook.learn(lesson, habits[rng.below(habits.size)])
  }
}
