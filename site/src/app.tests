// Making marks by mouse and by keyboard. helpers/opening.tests describes the first pattern.
import test_tabs { css }
import ./helpers/eyes { paths, points, saved_text, verdict }
import ./helpers/hands { click_at, drag, point_at, press_each }
import ./helpers/opening { open_page }
import ./helpers/parts

with test_tabs

test "a mirror can be dragged, or clicked at two places" {
  set_time_limit(120s)
  tab = open_page()
  expect tab.is_visible("Eight-fold rosettes") and points(tab) == "0 points"
  drag(tab, (0.0, 0.0), (0.1, 1.5))
  expect points(tab) == "10 points"
  expect tab.attribute(css(".found .line"), "d") == "M0 -1380L0 1380"
  click_at(tab, 1.0, 1.0)
  click_at(tab, -1.0, 1.1)
  expect points(tab) == "20 points" and paths(tab, "found") == 2
}

test "a mirror can be dragged off the board from a pin at its edge" {
  set_time_limit(120s)
  tab = open_page()
  drag(tab, (2.0, 0.0), (2.9, 0.0))
  expect points(tab) == "10 points"
}

test "a false mirror earns nothing and isn't drawn" {
  set_time_limit(120s)
  tab = open_page()
  drag(tab, (0.5, 0.0), (0.5, 1.0))
  expect points(tab) == "0 points" and paths(tab, "found") == 0
}

test "the same turn in another repeat earns nothing extra" {
  set_time_limit(120s)
  tab = open_page()
  tab.click("Quarter turn")
  click_at(tab, 0.0, 0.0)
  click_at(tab, 1.0, 1.0)
  click_at(tab, 0.0, 0.0)
  expect points(tab) == "10 points"
  expect tab.attribute(css(".found .line"), "d") == "M0 -16L16 0L0 16L-16 0Z"
  click_at(tab, 1.0, 0.0)
  expect points(tab) == "20 points"
}

test "a mark that's half made is dropped by a change of tool, or by letting go off the board" {
  set_time_limit(120s)
  tab = open_page()
  click_at(tab, 0.0, 0.0)
  tab.click("Repeat")
  tab.click("Mirror")
  click_at(tab, 0.0, 1.0)
  expect points(tab) == "0 points"
  tab.click("Quarter turn")
  drag(tab, (2.0, 0.0), (2.6, 0.0))
  expect points(tab) == "0 points"
}

// A page test can't press the middle button, so test/mouse_buttons.py does that.
test "the mouse's right button marks nothing, and its left does" {
  set_time_limit(120s)
  tab = open_page()
  tab.click("Quarter turn")
  point_at(tab, 0.0, 0.0)
  tab.right_click(parts.wall)
  expect points(tab) == "0 points" and verdict(tab) == [] and saved_text(tab) is none
  click_at(tab, 0.0, 0.0)
  expect verdict(tab)[0] == "Quarter turn +10"
}

test "the keyboard can make a mark" {
  tab = open_page()
  tab.focus(parts.board)
  press_each(tab, ["right", "enter", "right", "up", "enter"])
  expect points(tab) == "10 points"
}

test "keys choose a tool, let go of a mark, and open the help" {
  tab = open_page()
  tab.press("4")
  expect tab.texts(parts.picked_tool) == ["Quarter turn"]
  tab.press("r")
  press_each(tab, ["up", "enter"])
  expect tab.is_visible("Choose the next corner, where the pattern begins again.")
  tab.press("escape")
  expect tab.has_text(parts.instruction, "first corner")

  tab.press("?")
  expect tab.is_visible("Keys")
  tab.press("m")
  tab.press("escape")
  expect not tab.is_visible("Keys") and tab.texts(parts.picked_tool) == ["Repeat"]
}

test "no run of presses breaks the page" {
  set_time_limit(120s)
  tab = open_page()
  tab.run_random_steps(80)
  expect tab.count(parts.wall_paths) > 0
}
