// Which of her marks spread to the other repeats.
import test_tabs { BrowserTab, css }
import ./helpers/eyes { paths, settle }
import ./helpers/hands { finish_unmarked }
import ./helpers/opening { first_plan, open_at }
import ./rules/mark { Mark, Patch }
import ./rules/samples { pin }

with test_tabs

// On the board, this mirror has 4 other repeats, this glide has 3, and this center has 12.
const marks: List<Mark> = [
  :mirror(pin(0, 0), :upright), :glide(pin(1, 0), :upright, 3600), :turn(pin(0, 0), :quarter),
]

const smallest = Mark.repeat(Patch { corner: pin(0, 0), across: pin(2, 2), down: pin(2, -2) })

// How many mirrors, glides and turns have spread.
fn echoes(tab: BrowserTab) -> (Int, Int, Int) {
  (glides, turns) = (paths(tab, "echo.glide"), paths(tab, "echo.badge-sign"))
  (paths(tab, "echo") - glides - turns, glides, turns)
}

fn chosen(tab: BrowserTab) -> List<Text> { tab.texts(css(".spread [aria-pressed=true]")) }

test "only the kind in her hand spreads, and with Repeat all do" {
  tab = open_at(first_plan, marks: marks + [smallest])
  expect echoes(tab) == (4, 0, 0) and tab.count(css(".spread")) == 0
  tab.click("Half turn")
  expect echoes(tab) == (0, 0, 12) and paths(tab, "found") == 4
  tab.click("Glide")
  expect echoes(tab) == (0, 3, 0)
  tab.click("Repeat")
  expect echoes(tab) == (4, 3, 12)
}

test "after finishing she can choose one kind, or all" {
  tab = open_at(first_plan, marks: marks + [smallest])
  tab.click("I've found them all")
  expect chosen(tab) == ["Mirrors"] and echoes(tab) == (4, 0, 0)
  tab.click("Glides")
  expect chosen(tab) == ["Glides"] and echoes(tab) == (0, 3, 0)
  tab.click("All")
  expect chosen(tab) == ["All"] and echoes(tab) == (4, 3, 12)

  // The choice outlasts a look at a mark, and a new one lifts the copy.
  tab.click("Level mirror")
  settle()
  expect echoes(tab) == (4, 3, 12)
  tab.type("Move the copy", "50")
  tab.click("Turns")
  expect chosen(tab) == ["Turns"] and echoes(tab) == (0, 0, 12)
}

test "if she missed the repeat, nothing spreads until she chooses, and then only on that pattern" {
  tab = open_at(first_plan, marks: marks)
  expect echoes(tab) == (0, 0, 0)
  tab.click("I've found them all")
  expect chosen(tab) == [] and echoes(tab) == (0, 0, 0)
  tab.click("Turns")
  expect echoes(tab) == (0, 0, 12)
  tab.click("Next pattern")
  finish_unmarked(tab)
  expect tab.is_visible("Turns") and chosen(tab) == []
}
