import ../making/puzzle
import ../rules/samples { pin }

const upright = Mark.mirror(pin(0, 0), :upright)

fn survey_for(plan: Plan) -> Survey { Survey(puzzle.make(plan).pattern) }

test "a tab that's behind can't mark or finish the pattern that has taken its own's place" {
  var progress = Progress()
  progress.finish(first_plan, survey_for(first_plan))
  progress.move_on(1)
  moved_on = copy progress
  progress.add_mark(first_plan, upright)
  progress.finish(first_plan, survey_for(first_plan))
  progress.move_on(2)
  expect progress == moved_on and progress.number == 2
}

test "the sample book keeps her best work in a family" {
  survey = survey_for(first_plan)
  var progress = Progress()
  progress.keep_if_best(Round.replay(survey, [upright]))
  expect progress.samples.get(:p4m)?.percent == 9
  progress.keep_if_best(Round.replay(survey, survey.answers))
  progress.keep_if_best(Round.replay(survey, survey.answers + [Mark.turn(pin(0, 0), :third)]))
  progress.keep_if_best(Round.replay(survey, []))
  expect progress.samples.get(:p4m) == Sample { plan: first_plan, percent: 100, is_flawless: true }
}
