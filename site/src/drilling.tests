// Which slip each near miss is for, over a sitting of several patterns.
import json
import test_tabs { BrowserTab }
import ./helpers/eyes { saved_progress, saved_text }
import ./helpers/hands { finish_unmarked, start_over, store_work }
import ./helpers/opening { open_page, open_with }
import ./making/puzzle
import ./rules/lesson { Lesson }
import ./rules/mark { Mark }
import ./rules/samples { pin }
import ./rules/skill { Skill, Slip, skill_for }
import ./rules/survey { Survey }
import ./state/progress { Progress }

with test_tabs

const missed_repeat = Lesson.near_miss(Slip { skill: :repeat, way: :missed })
const missed_glide = Lesson.near_miss(Slip { skill: :glide, way: :missed })
const imagined_upright = Lesson.near_miss(Slip { skill: :upright_mirror, way: :imagined })

// Saves every answer but some kinds, and some other marks too. She then finishes, reloads and moves
// on, and this returns what the next pattern is for.
fn play(tab: BrowserTab, skipping: [Skill], also: [Mark] = []) -> Lesson {
  var progress = if saved_text(tab) is none { Progress() } else { saved_progress(tab) }
  plan = progress.plan
  answers = Survey(puzzle.make(plan).pattern).answers
  for mark in answers.filter(answer => not skipping.has(skill_for(answer))) + also {
    progress.add_mark(plan, mark)
  }

  store_work(tab, json.encode(progress))
  if progress.marks.is_empty() { finish_unmarked(tab) } else { tab.click("I've found them all") }
  tab.reload()
  tab.click("Next pattern")
  saved_progress(tab).plan.lesson
}

test "two slips that she keeps making take turns, over reloads" {
  set_time_limit(120s)
  tab = open_page()
  for lesson in [missed_repeat, missed_glide, :fresh(:p4), missed_repeat, missed_glide] {
    expect play(tab, skipping: [:repeat, :glide]) == lesson
  }
}

test "a slip that she made once comes back, though she keeps making a more urgent one" {
  set_time_limit(120s)
  tab = open_page()
  for lesson in [missed_repeat, missed_repeat, :fresh(:p4)] {
    expect play(tab, skipping: [:repeat]) == lesson
  }

  expect play(tab, skipping: [:repeat], also: [Mark.mirror(pin(0, 0), :upright)]) == missed_repeat
  expect play(tab, skipping: [:repeat]) == imagined_upright
}

test "starting over forgets which slips have had a near miss" {
  set_time_limit(120s)
  tab = open_page()
  for lesson in [missed_repeat, missed_glide] {
    expect play(tab, skipping: [:repeat, :glide]) == lesson
  }

  start_over(tab)
  expect play(tab, skipping: [:repeat, :glide]) == missed_repeat
}

test "in work from before slips waited, none has had a near miss" {
  set_time_limit(120s)
  in_a_row = each(1, 2)
  plan = `{"lesson":{"near_miss":{"skill":"repeat","slip":"missed"}},"seed":1,"edition":3}`
  tally = `{"found":0,"missed":3,"imagined":0,"miss_urgency":6,"false_sighting_urgency":0}`
  notebook = `{"tallies":[["repeat",`
    + tally
    + `],["glide",`
    + tally
    + `]],"fresh_count":1,`
    + `"near_misses_in_a_row":`
    + "{in_a_row}}"
  saved = `{"plan":` + plan + `,"number":3,"is_finished":true,"notebook":` + notebook + "}"
  tab = open_with(saved)
  expect tab.is_visible("It slipped past you again") and saved_text(tab) == saved
  tab.click("Next pattern")
  if in_a_row == 1 {
    expect saved_progress(tab).plan.lesson == missed_repeat
  } else {
    expect saved_progress(tab).plan.lesson == :fresh(:p4)
    for lesson in [missed_repeat, missed_glide] {
      expect play(tab, skipping: [:repeat, :glide]) == lesson
    }
  }
}
