import test_tabs { css }
import ./helpers/eyes { paths, points, verdict }
import ./helpers/hands { click_each, drag, make, mark_glides, mark_mirrors_and_turns }
import ./helpers/opening { first_plan_before_glides, middle_mirror, open_at, open_page }
import ./helpers/parts
import ./making/plan { Plan }
import ./making/puzzle
import ./rules/mark { Mark }
import ./rules/samples { pin }
import ./rules/survey { Survey }

with test_tabs

const false_quarter = Mark.turn(pin(1, 1), :quarter)

test "finding all thirteen by hand is flawless, and leads to a new pattern" {
  set_time_limit(120s)
  tab = open_page()
  mark_mirrors_and_turns(tab)
  mark_glides(tab)
  tab.click("Repeat")
  click_each(tab, [(0.0, 0.0), (2.0, 0.0), (1.0, 1.0)])
  tab.click("I've found them all")
  expect tab.is_visible("A flawless eye") and points(tab) == "130 of 130 points"
  expect tab.is_visible("Its family is p4m") and tab.is_focused(parts.result)

  tab.click("Next pattern")
  expect tab.texts(parts.eyebrow) == ["Pattern 2"] and points(tab) == "0 points"
  expect paths(tab, "found") == 0 and tab.count(parts.verdict_card) == 0
}

test "a honeycomb's answers can all be marked by hand" {
  set_time_limit(120s)
  plan = Plan.newest(:fresh(:p6m), 2)
  tab = open_at(plan)
  for answer in Survey(puzzle.make(plan).pattern).answers { make(tab, answer, :honeycomb) }
  tab.click("I've found them all")
  expect tab.is_visible("A flawless eye") and points(tab) == "190 of 190 points"
}

test "the hint counts what's left, and is put away for the next pattern" {
  tab = open_at(first_plan_before_glides, marks: [
    middle_mirror,
    Mark.turn(pin(0, 0), :half),
    Mark.turn(pin(1, 1), :half),
  ])
  expect tab.texts(css(".hint")).join("") == ""
  tab.click("What's left?")
  expect tab.is_visible("Still to find: 5 mirrors, 3 turns and the smallest repeat.")
  tab.click("I've found them all")
  tab.click("Next pattern")
  expect tab.texts(css(".hint")).join("") == ""
}

test "the review shows what she missed, and takes no more marks" {
  set_time_limit(120s)
  tab = open_at(first_plan_before_glides, marks: [
    middle_mirror,
    false_quarter,
    Mark.turn(pin(0, 0), :quarter),
  ])
  tab.click("I've found them all")
  expect tab.is_visible("You found 2 of 11, and imagined 1") and points(tab) == "20 of 110 points"
  diagonal = "Diagonal mirror"
  expect tab.texts(parts.missed_chips) == [
    "Level mirror",
    diagonal,
    diagonal,
    diagonal,
    diagonal,
    "Half turn",
    "Half turn",
    "Quarter turn",
    "Repeat",
  ]
  expect paths(tab, "missed") == 9 and paths(tab, "found") == 2

  tab.click("Level mirror")
  expect verdict(tab) == ["Level mirror", "Every piece lands on one of the same shape and color."]
  drag(tab, (0.0, 0.0), (1.0, 0.0))
  expect points(tab) == "20 of 110 points"
}

test "finishing with no marks has to be confirmed" {
  tab = open_page()
  tab.click("I've found them all")
  expect tab.is_visible("Finish without a mark?")
  tab.click("Cancel")
  expect tab.is_visible("Mirror")
  tab.click("I've found them all")
  tab.click("Finish")
  expect tab.is_visible("You found 0 of 13")
}

test "each slanted mirror's chip shows its own slant" {
  marks = [Mark.mirror(pin(0, 0), :gentle_rise)]
  tab = open_at(Plan.of_edition(1, :fresh(:p6m), 2), marks: marks)
  tab.click("I've found them all")
  for (chip, degrees, words) in [
    (".attempts li", 150, "Rises 30° to the right"),
    ("section.missed li:nth-child(1)", 90, "Upright"),
    ("section.missed li:nth-child(2)", 0, "Level"),
    ("section.missed li:nth-child(3)", 30, "Falls 30° to the right"),
    ("section.missed li:nth-child(4)", 60, "Falls 60° to the right"),
    ("section.missed li:nth-child(5)", 120, "Rises 60° to the right"),
  ] {
    expect tab.attribute(css("{chip} path"), "transform") == "rotate({degrees})"
    expect tab.attribute(css("{chip} button"), "title") == words
  }
}
