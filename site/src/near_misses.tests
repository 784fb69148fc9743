import json
import test_tabs { BrowserTab, css }
import ./helpers/eyes { paths, points, saved_progress, shapes, verdict }
import ./helpers/hands { click_each, finish_unmarked, make, store_work }
import ./helpers/opening { first_plan, open_at, open_near_miss, open_page }
import ./helpers/parts
import ./making/plan { Plan }
import ./making/puzzle
import ./rules/mark { Mark }
import ./rules/samples { pin }
import ./rules/shades { Shade }
import ./rules/skill { Skill, Way, Slip }
import ./rules/survey { Survey }
import ./rules/tally { Tally }

with test_tabs

fn story(tab: BrowserTab) -> List<Text> { tab.texts(css(".trick h3, .trick p")) }

// Its pattern has no glides to find.
fn first_edition_near_miss(skill: Skill, way: Way, seed: u32) -> Plan {
  Plan.of_edition(1, :near_miss(Slip { skill, way }), seed)
}

fn drawn_in(tab: BrowserTab, shade: Shade) -> Int { shapes(tab, ".wall", shade).size }

test "a false quarter turn leads to a pattern in which one piece destroys a quarter turn" {
  answers = Survey(puzzle.make(first_plan).pattern).answers
  tab = open_at(first_plan, marks: answers + [Mark.turn(pin(1, 1), :quarter)])
  tab.click("I've found them all")
  expect tab.is_visible("The next is a near miss, made from your slips.")
  tab.click("Next pattern")
  expect tab.is_visible("Look twice") and tab.count(css(".trick, .changed")) == 0

  finish_unmarked(tab)
  expect story(tab)[1].starts_with("You had imagined a quarter turn, so the circled piece destroys")
  expect tab.count(css(".changed")) == 1
  tab.click("Test it here")
  expect verdict(tab)[0] == "Not a quarter turn"
  tab.click("Test it on the twin")
  expect verdict(tab)[0] == "Quarter turn" and paths(tab, "missed") == 0

  tab.click("Next pattern")
  expect tab.count(css(".trick, .changed, .verdict")) == 0
}

test "a missed mirror leads to a pattern in which one piece creates that mirror" {
  answers = Survey(puzzle.make(first_plan).pattern).answers
  tab = open_at(first_plan, marks: answers.filter(answer => answer is not :mirror(_, :level)))
  tab.click("I've found them all")
  tab.click("Next pattern")
  finish_unmarked(tab)
  expect story(tab)[0] == "It slipped past you again"
  expect story(tab)[1].starts_with("You had missed a level mirror, so the circled piece creates")
  tab.click("Test it here")
  expect verdict(tab)[0] == "Level mirror"
  tab.click("Test it on the twin")
  expect verdict(tab)[0] == "Not a level mirror"
}

test "falling for a near miss is a false sighting, and the twin differs as the card says" {
  set_time_limit(120s)
  plan = first_edition_near_miss(:half_turn, :imagined, 2)
  made = puzzle.make(plan)
  tab = open_at(plan)
  make(tab, made.trick?.pair.mark else panic("it's a near miss"), made.pattern.grid)
  expect verdict(tab)[0] == "Not a half turn" and points(tab) == "0 points"
  tab.click("I've found them all")
  expect story(tab)[0] == "You imagined it again"
  expect story(tab)[1].ends_with("It's ivory here, and saffron in the twin.")

  (first_before, second_before) = (drawn_in(tab, :ivory), drawn_in(tab, :saffron))
  circles = (tab.attribute(css(".changed .line"), "d") else "").bytes.count(byte => byte == 'M')
  tab.click("Test it on the twin")
  expect circles > 0
  expect drawn_in(tab, :ivory) == first_before - circles
  expect drawn_in(tab, :saffron) == second_before + circles
}

test "she's told when she has seen through a near miss, and what its inlay does" {
  (way, praise, difference) = each(
    (Way.imagined, "You weren't fooled", "It has an inlay here, and is plain in the twin."),
    (Way.missed, "This time you saw it", "It's plain here, and has an inlay in the twin."),
  )

  plan = first_edition_near_miss(:quarter_turn, way, 4)
  tab = open_at(plan, marks: Survey(puzzle.make(plan).pattern, lists_glides: false).answers)
  tab.click("I've found them all")
  expect story(tab)[0] == praise and story(tab)[1].ends_with(difference)
}

test "an inlay that spoils a turn is traced in dashes where it lands" {
  tab = open_at(first_edition_near_miss(:quarter_turn, :imagined, 4))
  finish_unmarked(tab)
  tab.click("Test it here")
  expect verdict(tab)[1].starts_with("The inlays in the ringed pieces don't match.")
  expect tab.count(css(".traced-inlay")) > 0 and tab.count(css(".above")) == 0
}

test "a trap that she finishes with no points showed nothing, and its slip stays" {
  set_time_limit(120s)
  does_score = each(false, true)
  slip = Slip { skill: :upright_mirror, way: :imagined }
  tab = open_page()
  store_work(
    tab,
    json.fill(
      `{"plan": ?, "notebook": {"tallies": ?}}`,
      Plan.of_edition(2, :near_miss(slip), 5),
      Map.of([slip.skill], skill => (skill, Tally { imagined: 1, false_sighting_urgency: 3 })),
    ),
  )

  tab.reload()
  if does_score {
    tab.click("Repeat")
    click_each(tab, [(0.0, 0.0), (1.0, 0.0), (1.0, 1.0)])
    tab.click("I've found them all")
    expect story(tab)[0] == "You weren't fooled"
      and not tab.has_text(parts.trick_card, "slip stays")
  } else {
    finish_unmarked(tab)
    expect story(tab)[0] == "This showed nothing"
    expect story(tab)[2] == "With no points here, the slip stays until you score on such a pattern."
  }

  expect saved_progress(tab).notebook.urgency(slip) == if does_score { 0 } else { 3 }
}

test "missed glides lead to a pattern whose twin has none, and finding those clears the slip" {
  set_time_limit(120s)
  slip = Slip { skill: :glide, way: :missed }
  tab = open_at(
    first_plan,
    marks: Survey(puzzle.make(first_plan).pattern, lists_glides: false).answers,
  )
  expect paths(tab, "echo") > 0 and paths(tab, "echo.badge-sign") == 0
  tab.click("Half turn")
  expect paths(tab, "echo") > 0 and paths(tab, "echo.badge-sign") == paths(tab, "echo")
  tab.click("I've found them all")
  expect tab.is_visible("You found 11 of 13") and paths(tab, "missed.glide") == 2
  expect tab.texts(parts.missed_chips) == ["Glide", "Glide"]

  tab.click("Next pattern")
  plan = saved_progress(tab).plan
  expect plan.lesson == :near_miss(slip)
  trick = puzzle.make(plan).trick else panic("it's a near miss")
  answers = Survey(trick.shown()).answers
  expect Survey(trick.twin()).answers == answers.filter(answer => answer is not :glide(..))
  for answer in answers {
    if answer is :glide(..) { make(tab, answer, trick.shown().grid) }
  }

  tab.click("I've found them all")
  expect story(tab)[0] == "This time you saw it" and story(tab).size == 2
  expect story(tab)[1].starts_with("You had missed a glide, so the circled piece creates all")
  expect saved_progress(tab).notebook.urgency(slip) == 0
  tab.click("Test it on the twin")
  expect verdict(tab)[0] == "Not a glide"
}

test "an imagined glide leads to a pattern that has none, though its twin does" {
  answers = Survey(puzzle.make(first_plan).pattern).answers
  tab = open_at(first_plan, marks: answers + [Mark.glide(pin(0, 0), :level, 3600)])
  tab.click("I've found them all")
  tab.click("Next pattern")
  finish_unmarked(tab)

  expect story(tab)[1].starts_with("You had imagined a glide, so the circled piece destroys all")
  expect paths(tab, "missed.glide") == 0
  tab.click("Test it here")
  expect verdict(tab)[0] == "Not a glide"
  tab.click("Test it on the twin")
  expect verdict(tab)[0] == "Glide"
}

// A slanted mirror always has glides beside it, and these third turns have none.
test "a near miss's card says when glides come or go with it, unless they can't be marked" {
  cases: List<(Skill, Way, u8, List<Text>)> = [
    (:slanted_mirror, :missed, 3, ["It creates glides too, which the twin doesn't have."]),
    (:slanted_mirror, :imagined, 3, ["It destroys glides too, which the twin still has."]),
    (:slanted_mirror, :imagined, 2, []),
    (:third_turn, :missed, 3, []),
  ]
  (skill, way, edition, expected) = cases[each(0..cases.size)]
  tab = open_at(Plan.of_edition(edition, :near_miss(Slip { skill, way }), 1))
  finish_unmarked(tab)
  expect story(tab).filter(line => line.contains("glide")) == expected
}

test "a near miss for a missed repeat has a smaller one than its twin" {
  tab = open_near_miss(:repeat, :missed, 2)
  finish_unmarked(tab)
  expect tab.is_visible("Compass roses") and tab.is_visible("Its family is p1")
  expect tab.is_visible("You found 0 of 1")
  expect story(tab)[1]
    == "You had missed the smallest repeat, so the circled piece creates a smaller one. "
      + "It's saffron here, and ivory in the twin."
  tab.click("Test it here")
  expect verdict(tab)[0] == "The smallest repeat"
  tab.click("Test it on the twin")
  expect verdict(tab)[0] == "Not a repeat" and verdict(tab)[1].ends_with("saffron lands on ivory.")
}

test "a near miss for an imagined sixth turn keeps its third turns, and has no half turn" {
  tab = open_near_miss(:sixth_turn, :imagined, 2)
  finish_unmarked(tab)
  expect tab.is_visible("Twelve-point suns") and tab.is_visible("Its family is p3")
  expect tab.texts(parts.missed_chips) == ["Third turn", "Third turn", "Third turn", "Repeat"]
  expect story(tab)[1].ends_with("It's charcoal here, and terracotta in the twin.")
  tab.click("Test it here")
  expect verdict(tab)[0] == "Not a sixth turn"
  tab.click("Test it on the twin")
  expect verdict(tab)[0] == "Sixth turn"
}

test "a near miss can hang on which of two inlays a piece has" {
  tab = open_near_miss(:upright_mirror, :imagined, 1)
  finish_unmarked(tab)
  expect tab.is_visible("Rosettes and sparks")
  expect story(tab)[1].ends_with("It has a different inlay in the twin.")
  tab.click("Test it here")
  expect verdict(tab) == [
    "Not an upright mirror",
    "The inlays in the ringed pieces don't match. The copy's are drawn in dashes.",
  ]
  tab.click("Test it on the twin")
  expect verdict(tab)[0] == "Upright mirror"
}
