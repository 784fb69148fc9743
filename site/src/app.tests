// Making marks on the first pattern, which helpers/opening.tests describes.
import test_tabs { css, open_blank_tab }
import ./helpers/eyes { paths, points }
import ./helpers/hands {
  click_at, click_each, drag, press_each, slide_finger, store_work, swipe, touch,
}
import ./helpers/opening { load, open_page }
import ./helpers/parts

with test_tabs

test "a mirror can be dragged, or clicked at two places" {
  set_time_limit(120s)
  tab = open_page()
  expect tab.is_visible("Eight-fold rosettes") and points(tab) == "0 points"
  drag(tab, (0.0, 0.0), (0.1, 1.5))
  expect points(tab) == "10 points"
  expect tab.attribute(css(".found .line"), "d") == "M0 -1380L0 1380"
  click_at(tab, 1.0, 1.0)
  click_at(tab, -1.0, 1.1)
  expect points(tab) == "20 points" and paths(tab, "found") == 2
}

test "a mirror can be dragged off the board from a pin at its edge" {
  set_time_limit(120s)
  tab = open_page()
  drag(tab, (2.0, 0.0), (2.9, 0.0))
  expect points(tab) == "10 points"
}

test "a false mirror earns nothing and isn't drawn" {
  set_time_limit(120s)
  tab = open_page()
  drag(tab, (0.5, 0.0), (0.5, 1.0))
  expect points(tab) == "0 points" and paths(tab, "found") == 0
}

test "the same turn in another repeat earns nothing extra" {
  set_time_limit(120s)
  tab = open_page()
  tab.click("Quarter turn")
  click_at(tab, 0.0, 0.0)
  click_at(tab, 1.0, 1.0)
  click_at(tab, 0.0, 0.0)
  expect points(tab) == "10 points"
  expect tab.attribute(css(".found .line"), "d") == "M0 -16L16 0L0 16L-16 0Z"
  click_at(tab, 1.0, 0.0)
  expect points(tab) == "20 points"
}

test "her marks spread to every repeat once she has found the smallest" {
  set_time_limit(120s)
  tab = open_page()
  drag(tab, (0.0, 0.0), (0.0, 1.0))
  tab.click("Quarter turn")
  click_at(tab, 0.0, 0.0)
  tab.click("Repeat")
  click_each(tab, [(0.0, 0.0), (2.0, 0.0), (2.0, 2.0)])
  expect points(tab) == "25 points" and paths(tab, "echo") == 0

  drag(tab, (0.0, -1.0), (1.0, 0.0))
  click_at(tab, 0.0, 1.0)
  expect points(tab) == "30 points"
  expect tab.attribute(css(".found.patch .line"), "d") == "M0 -200L200 0L0 200L-200 0Z"

  // Thirteen of the 25 rosettes match the middle one, and all five upright mirrors match.
  expect tab.count(css(".echo.badge-sign")) == 12 and paths(tab, "echo") == 12 + 4
}

test "a mark that's half made is dropped by a change of tool, or by letting go off the board" {
  set_time_limit(120s)
  tab = open_page()
  click_at(tab, 0.0, 0.0)
  tab.click("Repeat")
  tab.click("Mirror")
  click_at(tab, 0.0, 1.0)
  expect points(tab) == "0 points"
  tab.click("Quarter turn")
  drag(tab, (2.0, 0.0), (2.6, 0.0))
  expect points(tab) == "0 points"
}

test "a finger can mark too, and a second finger or a canceled touch does no harm" {
  set_time_limit(120s)
  tab = open_blank_tab()
  tab.add_touch_screen()
  _ = load(tab)
  touch(tab, 0.0, 0.0)
  slide_finger(tab, 0.0, 1.0)
  expect paths(tab, "draft") == 1
  tab.cancel_touch()
  expect paths(tab, "draft") == 0 and points(tab) == "0 points"

  touch(tab, 0.0, 0.0)
  touch(tab, 1.5, 0.5, finger: 2)
  tab.finger_up(finger: 2)
  slide_finger(tab, 1.0, 0.0)
  tab.finger_up()
  expect points(tab) == "0 points" and tab.count(parts.attempts) == 0

  swipe(tab, (0.0, 0.0), (1.0, 0.0))
  expect points(tab) == "10 points"
  expect tab.attribute(css(".found .line"), "d") == "M-1380 0L1380 0"
}

test "the keyboard can make a mark" {
  tab = open_page()
  tab.focus(parts.board)
  press_each(tab, ["right", "enter", "right", "up", "enter"])
  expect points(tab) == "10 points"
}

test "marks are kept over a reload, and shared with another tab" {
  set_time_limit(120s)
  tab = open_page()
  drag(tab, (0.0, 0.0), (0.0, 1.0))
  tab.reload()
  expect points(tab) == "10 points"
  other = open_page()
  drag(other, (0.0, 0.0), (1.0, 0.0))
  drag(tab, (0.0, 0.0), (1.0, 1.0))
  expect points(tab) == "30 points" and points(other) == "30 points"
}

test "saved marks that make no sense are set aside" {
  tab = open_page()
  store_work(tab, `{"marks":[{"turn":[{"x":9223372036854775807,"y":0},"half"]}]}`)
  tab.reload()
  expect points(tab) == "0 points"
}

test "her marks can be hidden for a clear look" {
  set_time_limit(120s)
  tab = open_page()
  drag(tab, (0.0, 0.0), (0.0, 1.0))
  tab.click("Hide marks")
  expect points(tab) == "10 points" and paths(tab, "found") == 0
  tab.click("Show marks")
  expect paths(tab, "found") == 1
}

test "keys choose a tool, let go of a mark, and open the help" {
  tab = open_page()
  tab.press("4")
  expect tab.texts(parts.picked_tool) == ["Quarter turn"]
  tab.press("r")
  press_each(tab, ["up", "enter"])
  expect tab.is_visible("Choose the next corner, where the pattern begins again.")
  tab.press("escape")
  expect tab.has_text(parts.instruction, "first corner")

  tab.press("?")
  expect tab.is_visible("Keys")
  tab.press("m")
  tab.press("escape")
  expect not tab.is_visible("Keys") and tab.texts(parts.picked_tool) == ["Repeat"]
}

test "the page fits a phone" {
  set_time_limit(120s)
  tab = open_page()
  tab.resize(360, 740)
  expect not tab.overflows_horizontally(css("html"))
  tools = tab.bounding_box(parts.tools)
  expect tools.y + tools.height < 740.0
  tab.click("Notebook")
  last_column = tab.bounding_box(css("th", text: "Lately"))
  expect last_column.x + last_column.width < 360.0
}

test "no run of presses breaks the page" {
  set_time_limit(120s)
  tab = open_page()
  tab.run_random_steps(80)
  expect tab.count(parts.wall_paths) > 0
}

test "the drill goes on if the browser can't save" {
  set_time_limit(120s)
  tab = open_page()
  tab.set_storage_full(true)
  drag(tab, (0.0, 0.0), (0.0, 1.0))
  drag(tab, (0.0, 0.0), (1.0, 0.0))
  expect points(tab) == "20 points"
  tab.click("I've found them all")
  expect tab.is_visible("You found 2 of 13")
}

test "a double click on a dialog's button doesn't mark the board behind it" {
  set_time_limit(120s)
  tab = open_page()
  tab.click("Third turn")
  tab.click("I've found them all")
  tab.double_click("Cancel")
  expect points(tab) == "0 points" and tab.texts(parts.attempts) == []
}
