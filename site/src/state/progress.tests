import ../making/puzzle
import ../rules/notebook { Tally }
import ../rules/samples { pin }
import ../rules/skill { Skill, Weakness }

const first = Progress().plan
const upright = Mark.mirror(pin(0, 0), :upright)

fn survey_for(plan: Plan) -> Survey { Survey(puzzle.make(plan).pattern) }

test "a tab that's behind can't mark or finish the pattern that has taken its own's place" {
  var progress = Progress()
  progress.finish(first, survey_for(first))
  progress.move_on(1)
  moved_on = copy progress
  progress.add_mark(first, upright)
  progress.finish(first, survey_for(first))
  progress.move_on(2)
  expect progress == moved_on and progress.number == 2
}

test "the sample book keeps her best work in a family" {
  survey = survey_for(first)
  var progress = Progress()
  progress.keep_if_best(Round.replay(survey, [upright]))
  expect progress.samples.get(:p4m)?.percent == 7
  progress.keep_if_best(Round.replay(survey, survey.answers))
  progress.keep_if_best(Round.replay(survey, survey.answers + [Mark.turn(pin(0, 0), :third)]))
  progress.keep_if_best(Round.replay(survey, []))
  expect progress.samples.get(:p4m) == Sample { plan: first, percent: 100, is_flawless: true }
}

test "saved counts that can't go any higher don't stop her finishing a pattern" {
  plan =
    each(first, Plan { lesson: :near_miss(Weakness { skill: :repeat, slip: :missed }), seed: 1 })

  most = u32.max_value()
  tallies = Map.of(Skill.all, skill => (skill, Tally { found: most, missed: most, imagined: most }))
  var progress = json.decode<Progress>(
    json.fill(
      `{"plan": ?, "notebook": {"tallies": ?, "fresh_count": ?, "near_misses_in_a_row": ?}}`,
      plan,
      tallies,
      most,
      most,
    )
  )

  for mark in [upright, Mark.turn(pin(1, 0), :third)] { progress.add_mark(plan, mark) }
  progress.finish(plan, survey_for(plan))
  expect progress.is_finished
  expect progress.notebook.tally(:third_turn)
    == Tally { found: most, missed: most, imagined: most, false_sighting_urgency: 3 }
}

test "a near miss for an imagined slanted mirror doesn't have another in its place" {
  survey = survey_for(first)
  var progress = Progress()
  for mark in survey.answers + [Mark.mirror(pin(0, 0), :steep_fall)] {
    progress.add_mark(first, mark)
  }

  progress.finish(first, survey)
  progress.move_on(each(6, 13, 57))
  expect progress.plan.lesson == :near_miss(Weakness { skill: :slanted_mirror, slip: :imagined })
  expect survey_for(progress.plan).answers.filter(answer => answer is :mirror(..)) == []
}
