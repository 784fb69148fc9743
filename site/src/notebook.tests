import test_tabs { BrowserTab, css, wait }
import ./helpers/hands { points }
import ./helpers/opening { first_plan_before_glides, open_at }
import ./making/puzzle
import ./rules/mark { Mark }
import ./rules/samples { pin }
import ./rules/survey { Survey }

with test_tabs

const some_marks: List<Mark> = [
  :mirror(pin(0, 0), :upright),
  :mirror(pin(1, 0), :upright),
  :mirror(pin(0, 0), :level),
  :mirror(pin(0, 0), :rising),
  :turn(pin(1, 1), :quarter),
  :turn(pin(1, -1), :quarter),
  :turn(pin(0, 0), :sixth),
]

fn row(tab: BrowserTab, number: Int) -> List<Text> {
  tab.texts(css("tbody tr:nth-child({number}) td")).filter(text => text != "")
}

test "the notebook counts a pattern once it's finished, and only once" {
  tab = open_at(first_plan_before_glides, marks: some_marks)
  tab.click("Notebook")
  expect row(tab, 1) == ["Upright mirror", "0", "0", "0"]
  tab.click("Close")
  tab.click("I've found them all")
  tab.reload()
  tab.click("Notebook")
  expect row(tab, 1) == ["Upright mirror", "1", "0", "1", "Imagining it"]
  expect row(tab, 2) == ["Level mirror", "1", "0", "0", "Sure"]
  expect row(tab, 3) == ["Diagonal mirror", "1", "3", "0", "Missing it"]
  expect row(tab, 4) == ["Slanted mirror", "0", "0", "0"]
  expect row(tab, 7) == ["Quarter turn", "0", "2", "2", "Unsure"]
  expect row(tab, 8) == ["Sixth turn", "0", "0", "1", "Imagining it"]
  expect row(tab, 9) == ["Repeat", "0", "1", "0", "Missing it"]
}

test "the sample book shows each family that she has finished" {
  tab = open_at(first_plan_before_glides, marks: some_marks)
  tab.click("I've found them all")
  tab.click("Notebook")
  tab.click("Sample book")
  wait(1s)
  expect tab.is_visible("You've met 1 of the 17 families, and read 0 flawlessly.")
  expect tab.is_visible("p4m 27%") and tab.count(css(".blank")) == 16
  expect tab.count(css(".swatch path")) == tab.count(css(".wall path"))
}

test "starting over erases everything, once she has agreed" {
  tab = open_at(
    first_plan_before_glides,
    marks: Survey(puzzle.make(first_plan_before_glides).pattern, counts_glides: false).answers,
  )
  tab.click("I've found them all")
  tab.click("Notebook")
  tab.click("Sample book")
  tab.click("Start over")
  tab.click("Cancel")
  expect tab.is_visible("p4m flawless")
  tab.click("Start over")
  tab.click("Erase")
  expect tab.count(css(".blank")) == 17
  tab.click("Close")
  expect points(tab) == "0 points" and tab.is_visible("I've found them all")
}

test "starting over on the first pattern clears the last verdict too" {
  tab = open_at(first_plan_before_glides, marks: some_marks)
  tab.click("Sixth turn false")
  expect tab.count(css(".verdict")) == 1
  for label in ["Notebook", "Start over", "Erase", "Close"] { tab.click(label) }
  expect tab.count(css(".verdict")) == 0
}
