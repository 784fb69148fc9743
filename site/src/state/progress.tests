import ../making/puzzle
import ../rules/samples { pin }
import ../rules/skill { Skill, Slip }
import ../rules/tally { Tally }

const first = Progress().plan
const upright = Mark.mirror(pin(0, 0), :upright)

fn survey_for(plan: Plan) -> Survey { Survey(puzzle.make(plan).pattern) }

test "a tab that's behind can't mark or finish the pattern that has taken its own's place" {
  var progress = Progress()
  progress.finish(first, survey_for(first))
  progress.move_on(1)
  moved_on = copy progress
  progress.add_mark(first, upright)
  progress.finish(first, survey_for(first))
  progress.move_on(2)
  expect progress == moved_on and progress.number == 2
}

test "the sample book keeps her best work in a family" {
  survey = survey_for(first)
  var progress = Progress()
  progress.keep_if_best(Round.replay(survey, [upright]))
  expect progress.samples.get(:p4m)?.percent == 7
  progress.keep_if_best(Round.replay(survey, survey.answers))
  progress.keep_if_best(Round.replay(survey, survey.answers + [Mark.turn(pin(0, 0), :third)]))
  progress.keep_if_best(Round.replay(survey, []))
  expect progress.samples.get(:p4m) == Sample { plan: first, percent: 100, is_flawless: true }
}

test "saved counts that can't go any higher don't stop her finishing a pattern" {
  plan = each(first, Plan.of_edition(1, :near_miss(Slip { skill: :repeat, way: :missed }), 1))

  most = u32.max_value()
  tallies = Map.of(Skill.all, skill => (skill, Tally { found: most, missed: most, imagined: most }))
  var progress = json.decode<Progress>(
    json.fill(
      `{"plan": ?, "notebook": {"tallies": ?, "fresh_count": ?, "near_misses_in_a_row": ?}}`,
      plan,
      tallies,
      most,
      most,
    )
  )

  for mark in [upright, Mark.turn(pin(1, 0), :third)] { progress.add_mark(plan, mark) }
  progress.finish(plan, survey_for(plan))
  expect progress.is_finished
  expect progress.notebook.tally(:third_turn)
    == Tally { found: most, missed: most, imagined: most, false_sighting_urgency: 3 }
}

test "a near miss for an imagined slanted mirror doesn't have another in its place" {
  survey = survey_for(first)
  var progress = Progress()
  for mark in survey.answers + [Mark.mirror(pin(0, 0), :steep_fall)] {
    progress.add_mark(first, mark)
  }

  progress.finish(first, survey)
  progress.move_on(each(6, 13, 57))
  expect progress.plan.lesson == :near_miss(Slip { skill: :slanted_mirror, way: :imagined })
  expect survey_for(progress.plan).answers.filter(answer => answer is :mirror(..)) == []
}

test "work is saved in the words that earlier pages wrote, and still read" {
  slip = `{"skill":"repeat","slip":"missed"}`
  plan = `{"lesson":{"near_miss":` + slip + `},"seed":1,"edition":3}`
  tally = `{"found":1,"missed":2,"imagined":3,"miss_urgency":4,"false_sighting_urgency":6}`
  tallies = `"tallies":[["repeat",` + tally + `]]`
  notebook = "\{{tallies}," + `"fresh_count":1,"near_misses_in_a_row":1,"drilled":[` + slip + "]}"
  rest = `"number":3,"marks":[],"is_finished":false,"notebook":` + notebook + `,"samples":[]`
  saved = `{"plan":` + plan + "," + rest + "}"

  progress = json.decode<Progress>(saved)
  expect progress.plan.lesson == :near_miss(Slip { skill: :repeat, way: :missed })
  expect json.encode(progress) == saved
}
