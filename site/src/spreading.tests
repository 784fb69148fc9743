// Which of her marks show, and which spread to the other repeats.
import test_tabs { BrowserTab, css }
import ./helpers/eyes { paths, points, settle }
import ./helpers/hands { click_at, click_each, drag, finish_unmarked }
import ./helpers/opening { first_plan, open_at, open_page }
import ./rules/mark { Mark, Patch }
import ./rules/samples { pin }

with test_tabs

// On the board, this mirror has 4 other repeats, this glide has 3, and this center has 12.
const marks: List<Mark> = [
  :mirror(pin(0, 0), :upright), :glide(pin(1, 0), :upright, 3600), :turn(pin(0, 0), :quarter),
]

const smallest = Mark.repeat(Patch { corner: pin(0, 0), across: pin(2, 2), down: pin(2, -2) })

// How many mirrors, glides and turns have spread.
fn echoes(tab: BrowserTab) -> (Int, Int, Int) {
  (glides, turns) = (paths(tab, "echo.glide"), paths(tab, "echo.badge-sign"))
  (paths(tab, "echo") - glides - turns, glides, turns)
}

fn chosen(tab: BrowserTab) -> List<Text> { tab.texts(css(".spread [aria-pressed=true]")) }

test "her marks spread to every repeat once she has found the smallest" {
  set_time_limit(120s)
  tab = open_page()
  drag(tab, (0.0, 0.0), (0.0, 1.0))
  tab.click("Quarter turn")
  click_at(tab, 0.0, 0.0)
  tab.click("Repeat")
  click_each(tab, [(0.0, 0.0), (2.0, 0.0), (2.0, 2.0)])
  expect points(tab) == "25 points" and paths(tab, "echo") == 0

  drag(tab, (0.0, -1.0), (1.0, 0.0))
  click_at(tab, 0.0, 1.0)
  expect points(tab) == "30 points"
  expect tab.attribute(css(".found.patch .line"), "d") == "M0 -200L200 0L0 200L-200 0Z"

  // Thirteen of the 25 rosettes match the middle one, and all five upright mirrors match.
  expect tab.count(css(".echo.badge-sign")) == 12 and paths(tab, "echo") == 12 + 4
}

test "only the kind in her hand spreads, and with Repeat all do" {
  tab = open_at(first_plan, marks: marks + [smallest])
  expect echoes(tab) == (4, 0, 0) and tab.count(css(".spread")) == 0
  tab.click("Half turn")
  expect echoes(tab) == (0, 0, 12) and paths(tab, "found") == 4
  tab.click("Glide")
  expect echoes(tab) == (0, 3, 0)
  tab.click("Repeat")
  expect echoes(tab) == (4, 3, 12)
}

test "after finishing she can choose one kind, or all" {
  tab = open_at(first_plan, marks: marks + [smallest])
  tab.click("I've found them all")
  expect chosen(tab) == ["Mirrors"] and echoes(tab) == (4, 0, 0)
  tab.click("Glides")
  expect chosen(tab) == ["Glides"] and echoes(tab) == (0, 3, 0)
  tab.click("All")
  expect chosen(tab) == ["All"] and echoes(tab) == (4, 3, 12)

  // The choice outlasts a look at a mark, and a new one lifts the copy.
  tab.click("Level mirror")
  settle()
  expect echoes(tab) == (4, 3, 12)
  tab.type("Move the copy", "50")
  tab.click("Turns")
  expect chosen(tab) == ["Turns"] and echoes(tab) == (0, 0, 12)
}

test "if she missed the repeat, nothing spreads until she chooses, and then only on that pattern" {
  tab = open_at(first_plan, marks: marks)
  expect echoes(tab) == (0, 0, 0)
  tab.click("I've found them all")
  expect chosen(tab) == [] and echoes(tab) == (0, 0, 0)
  tab.click("Turns")
  expect echoes(tab) == (0, 0, 12)
  tab.click("Next pattern")
  finish_unmarked(tab)
  expect tab.is_visible("Turns") and chosen(tab) == []
}

test "her marks can be hidden for a clear look" {
  set_time_limit(120s)
  tab = open_page()
  drag(tab, (0.0, 0.0), (0.0, 1.0))
  tab.click("Hide marks")
  expect points(tab) == "10 points" and paths(tab, "found") == 0
  tab.click("Show marks")
  expect paths(tab, "found") == 1
}

test "H hides her marks, and shows them again" {
  set_time_limit(120s)
  tab = open_page()
  tab.click("Quarter turn")
  click_at(tab, 0.0, 0.0)
  settle()
  tab.press("h")
  expect paths(tab, "found") == 0 and tab.is_visible("Show marks")
  tab.press("h")
  expect paths(tab, "found") == 1 and tab.is_visible("Hide marks")
}
