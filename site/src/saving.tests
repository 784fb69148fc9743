// What comes back from the browser's storage, after a reload or from another tab.
import test_tabs { css }
import ./board/drawing { whole_board }
import ./helpers/eyes { points }
import ./helpers/hands { click_at, drag, finish_unmarked, press_each, store_work }
import ./helpers/opening { first_plan_before_glides, middle_mirror, open_at, open_page, open_with }
import ./helpers/parts
import ./making/plan { Plan }
import ./making/puzzle
import ./rules/lesson { Lesson }
import ./rules/shades { usual_shade }
import ./rules/skill { Skill, Slip }
import ./rules/wallpaper { Wallpaper }

with test_tabs

// The fingerprints in saved_plans.tests are of native code, whose sines may differ from a
// browser's.
test "the page draws the same pattern from a saved plan as the other tests get" {
  set_time_limit(120s)
  lessons = Wallpaper.all.map(family => Lesson.fresh(family))
    + Skill.all.map(skill => Lesson.near_miss(Slip { skill, way: :imagined }))
  index = each(0..lessons.size)
  plan = Plan.of_edition(1, lessons[index], u32(index % 10))
  tab = open_at(plan)
  coats = drawing.coats(puzzle.make(plan).pattern, whole_board)
  expect tab.count(parts.wall_paths) == coats.size
  for i, coat in coats {
    drawn = css(".wall path:nth-child({i + 1})")
    expect tab.attribute(drawn, "d") == coat.path
    expect tab.attribute(drawn, "fill") == usual_shade(coat.glaze).color
  }
}

test "marks are kept over a reload, and shared with another tab" {
  set_time_limit(120s)
  tab = open_page()
  drag(tab, (0.0, 0.0), (0.0, 1.0))
  tab.reload()
  expect points(tab) == "10 points"
  other = open_page()
  drag(other, (0.0, 0.0), (1.0, 0.0))
  drag(tab, (0.0, 0.0), (1.0, 1.0))
  expect points(tab) == "30 points" and points(other) == "30 points"
}

test "saved marks that make no sense are set aside" {
  tab = open_page()
  store_work(tab, `{"marks":[{"turn":[{"x":9223372036854775807,"y":0},"half"]}]}`)
  tab.reload()
  expect points(tab) == "0 points"
}

test "the drill goes on if the browser can't save" {
  set_time_limit(120s)
  tab = open_page()
  tab.set_storage_full(true)
  drag(tab, (0.0, 0.0), (0.0, 1.0))
  drag(tab, (0.0, 0.0), (1.0, 0.0))
  expect points(tab) == "20 points"
  tab.click("I've found them all")
  expect tab.is_visible("You found 2 of 13")
}

test "the largest pattern number that can be saved doesn't stop her moving on" {
  tab = open_page()
  store_work(tab, `{"number":4294967295,"is_finished":true}`)
  tab.reload()
  tab.click("Next pattern")
  expect tab.is_visible("I've found them all") and tab.is_visible("Pattern 4294967295")
}

test "agreeing to finish a pattern doesn't finish the one that another tab has moved on to" {
  tab = open_page()
  store_work(tab, each(`{"number":1}`, `{"number":4294967295}`))
  tab.reload()
  tab.click("I've found them all")
  other = open_page()
  finish_unmarked(other)
  other.click("Next pattern")
  tab.click("Finish")
  expect tab.is_visible("I've found them all") and other.is_visible("I've found them all")
}

test "a tab that's halfway through a mark follows another to the next pattern" {
  set_time_limit(120s)
  tab = open_at(first_plan_before_glides, marks: [middle_mirror])
  click_at(tab, 1.0, 1.0)
  other = open_page()
  other.click("I've found them all")
  other.click("Next pattern")
  click_at(tab, 0.0, 0.0)
  expect points(tab) == "0 points" and tab.count(parts.attempts) == 0
  expect tab.texts(parts.eyebrow) == ["Pattern 2 · a near miss"]
}

const loss = "Your saved work couldn't be read, so you're beginning afresh."

test "she's told if her saved work can't be read, and new work takes its place" {
  set_time_limit(120s)
  tab = open_with("\{not json")
  expect tab.is_visible("Pattern 1") and tab.is_visible(loss)
  drag(tab, (0.0, 0.0), (0.0, 1.0))
  tab.reload()
  expect points(tab) == "10 points" and not tab.is_visible(loss)
  expect tab.stored(:local, "zellige.unread") == "\{not json"
}

test "the line shows just when there's saved text that can't be read, until it's dismissed" {
  cases: List<(Text?, Bool)> = [
    (none, false),
    (`{"number": 3}`, false),
    ("", true),
    ("[]", true),
    (`{"number": 3, "marks": [{"tu`, true),
    (`{"plan": {"lesson": {"fresh": "p5"}, "seed": 1}}`, true),
    (`{"marks": [{"turn": [{"x": 99999999, "y": 0}, "half"]}]}`, true),
    (`{"marks": [{"glide": [{"x": 0, "y": 0}, "level", -9223372036854775808]}]}`, true),
  ]
  (saved, is_lost) = cases[each(0..cases.size)]

  // The text is there when the page opens, or else another tab writes it.
  is_written_later = each(false, true)
  tab = open_with(if is_written_later { none } else { saved })
  if is_written_later { store_work(tab, saved) }
  expect tab.is_visible(loss) == is_lost
  press_each(tab, ["4", "up", "enter"])
  expect points(tab) == "10 points" and tab.is_visible(loss) == is_lost
  expect tab.stored(:local, "zellige.unread") == if is_lost { saved } else { none }
  if is_lost { tab.click("Dismiss") }
  expect not tab.is_visible(loss)
}
