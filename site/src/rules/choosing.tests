import random
import ./mark { Mark, Patch }
import ./samples { checkerboard, false_quarter, pin, played, stripes }
import ./skill { skill_for }
import ./survey { Survey }
import ./wallpaper { Wallpaper }

expect Set.of(course).size == Wallpaper.all.size

test "with no slips, she goes through the course and begins it again" {
  var notebook = Notebook()
  for i in 0..20 {
    expect next_lesson(notebook) == :fresh(course[i % 17])
    notebook.learn(next_lesson(notebook), played(Survey(stripes())))
  }
}

test "someone who keeps slipping still gets a new pattern every third time" {
  var notebook = Notebook(), lessons = List<Lesson>()
  for _ in 0..7 {
    lesson = next_lesson(notebook)
    lessons.push(lesson)
    notebook.learn(lesson, played(Survey(checkerboard()), also: [false_quarter]))
  }

  trap = Lesson.near_miss(Slip { skill: :quarter_turn, way: :imagined })
  expect lessons == [:fresh(:p4m), trap, trap, :fresh(:p4), trap, trap, :fresh(:p6m)]
}

// There's one of each kind, and none fits the checkerboard.
const false_marks: List<Mark> = [
  :mirror(pin(1, 0), :upright),
  :mirror(pin(0, 1), :level),
  :mirror(pin(1, 0), :rising),
  :mirror(pin(0, 0), :steep_fall),
  :turn(pin(1, 0), :half),
  :turn(pin(0, 0), :third),
  false_quarter,
  :turn(pin(0, 0), :sixth),
  :repeat(Patch { corner: pin(0, 0), across: pin(2, 0), down: pin(0, 2) }),
  :glide(pin(0, 0), :upright, 3600),
]

expect played(Survey(checkerboard()), also: false_marks).false_sightings().map(skill_for)
  == Skill.all

// Rule 4 as the README words it, from all the lessons that she has had.
fn lesson_by_the_rule(notebook: Notebook, history: [Lesson]) -> Lesson {
  var slips = List<Slip>()
  for way in [Way.imagined, Way.missed] { slips += Skill.all.map(skill => Slip { skill, way }) }

  slips.retain(slip => notebook.urgency(slip) > 0)
  in_a_row = history.reversed().find_where(lesson => lesson is :fresh(_)) else 0
  if slips.is_empty() or in_a_row == 2 {
    return :fresh(course[history.count(lesson => lesson is :fresh(_)) % course.size])
  }

  slips.sort_by(slip => {
    last = history.find_last_where(lesson => lesson == :near_miss(slip)) else -1
    if in_a_row == 0 { (-notebook.urgency(slip), last) } else { (last, -notebook.urgency(slip)) }
  })

  :near_miss(slips[0])
}

test "whatever her habits, each lesson follows rule 4, and no slip waits for 60 patterns" {
  seed = each(0..24)
  var rng = random.new(seed)
  board = Survey(checkerboard())

  // She has a few ways of playing, so that some slips last and others come and go.
  carelessness = F64(1 + seed % 6) / 6.0
  habits = List.filled_by(
    1 + seed % 4,
    _ => played(
      board,
      skipping: Skill.all.filter(_ => rng.chance(carelessness)),
      also: false_marks.filter(_ => rng.chance(carelessness)),
    ),
  )

  var notebook = Notebook(), history = List<Lesson>(), waits = Map<Slip, Int>()
  for _ in 0..100 {
    lesson = next_lesson(notebook)
    expect lesson == lesson_by_the_rule(notebook, history)
    for skill in Skill.all {
      for way in Way.all {
        slip = Slip { skill, way }
        is_waiting = notebook.urgency(slip) > 0 and lesson != :near_miss(slip)
        waits[slip] = if is_waiting { (waits.get(slip) else 0) + 1 } else { 0 }
      }
    }

    expect waits.all((_, wait) => wait < 60)
    history.push(lesson)
    notebook.learn(lesson, habits[rng.below(habits.size)])
  }
}
