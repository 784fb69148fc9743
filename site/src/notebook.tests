import test_tabs { css, wait }
import ./helpers/eyes { notebook_row, points }
import ./helpers/hands { start_over }
import ./helpers/opening { first_plan_before_glides, open_at }
import ./helpers/parts
import ./making/puzzle
import ./rules/mark { Mark }
import ./rules/samples { pin }
import ./rules/survey { Survey }

with test_tabs

const some_marks: List<Mark> = [
  :mirror(pin(0, 0), :upright),
  :mirror(pin(1, 0), :upright),
  :mirror(pin(0, 0), :level),
  :mirror(pin(0, 0), :rising),
  :turn(pin(1, 1), :quarter),
  :turn(pin(1, -1), :quarter),
  :turn(pin(0, 0), :sixth),
]

test "the notebook counts a pattern once it's finished, and only once" {
  tab = open_at(first_plan_before_glides, marks: some_marks)
  tab.click("Notebook")
  expect notebook_row(tab, :upright_mirror) == ["Upright mirror", "0", "0", "0"]
  tab.click("Close")
  tab.click("I've found them all")
  tab.reload()
  tab.click("Notebook")
  expect notebook_row(tab, :upright_mirror) == ["Upright mirror", "1", "0", "1", "Imagining it"]
  expect notebook_row(tab, :level_mirror) == ["Level mirror", "1", "0", "0", "Sure"]
  expect notebook_row(tab, :diagonal_mirror) == ["Diagonal mirror", "1", "3", "0", "Missing it"]
  expect notebook_row(tab, :slanted_mirror) == ["Slanted mirror", "0", "0", "0"]
  expect notebook_row(tab, :quarter_turn) == ["Quarter turn", "0", "2", "2", "Unsure"]
  expect notebook_row(tab, :sixth_turn) == ["Sixth turn", "0", "0", "1", "Imagining it"]
  expect notebook_row(tab, :repeat) == ["Repeat", "0", "1", "0", "Missing it"]
}

test "the sample book shows each family that she has finished" {
  tab = open_at(first_plan_before_glides, marks: some_marks)
  tab.click("I've found them all")
  tab.click("Notebook")
  tab.click("Sample book")
  wait(1s)
  expect tab.is_visible("You've met 1 of the 17 families, and read 0 flawlessly.")
  expect tab.is_visible("p4m 27%") and tab.count(css(".blank")) == 16
  expect tab.count(css(".swatch path")) == tab.count(parts.wall_paths)
}

test "starting over erases everything, once she has agreed" {
  tab = open_at(
    first_plan_before_glides,
    marks: Survey(puzzle.make(first_plan_before_glides).pattern, lists_glides: false).answers,
  )
  tab.click("I've found them all")
  tab.click("Notebook")
  tab.click("Sample book")
  tab.click("Start over")
  tab.click("Cancel")
  expect tab.is_visible("p4m flawless")
  tab.click("Start over")
  tab.click("Erase")
  expect tab.count(css(".blank")) == 17
  tab.click("Close")
  expect points(tab) == "0 points" and tab.is_visible("I've found them all")
}

test "starting over on the first pattern clears the last verdict too" {
  tab = open_at(first_plan_before_glides, marks: some_marks)
  tab.click("Sixth turn false")
  expect tab.count(parts.verdict_card) == 1
  start_over(tab)
  expect tab.count(parts.verdict_card) == 0
}
