// Which line a gesture with the Mirror tool stands for.
import test_tabs { BrowserTab, css, wait }
import ./helpers/eyes { paths, points, saved_progress, saved_text, verdict }
import ./helpers/hands { click_at, drag, point_at, press_each, slide_finger, touch }
import ./helpers/opening { open_at, open_page }
import ./helpers/parts
import ./making/plan { Plan }
import ./making/vector { polar }
import ./rules/mark { Mark }
import ./rules/samples { pin }

with test_tabs

const refusal: List<Text> = [
  "No mirror runs that way",
  "One star may fold along such a line, but the whole wall can't. Nothing was marked.",
]

fn drag_above_level(tab: BrowserTab, degrees: F64) {
  to = polar(1.5, -degrees)
  drag(tab, (0.0, 0.0), (to.x, to.y))
}

fn expect_refusal(tab: BrowserTab) {
  expect points(tab) == "0 points" and saved_text(tab) is none
  expect verdict(tab) == refusal and tab.has_text(parts.instruction, "Drag from a pin")
}

test "a rosette's own axis makes no mark, and a closer aim snaps" {
  set_time_limit(120s)
  tab = open_page()
  drag_above_level(tab, 22.5)
  expect_refusal(tab)
  click_at(tab, 0.0, 0.0)
  click_at(tab, 1.0, 0.5)
  expect_refusal(tab)
  drag_above_level(tab, 12.0)
  expect verdict(tab)[0] == "Level mirror +10"
  drag_above_level(tab, 33.0)
  expect verdict(tab)[0] == "Diagonal mirror +10"

  // The reason takes the place of the last verdict, and goes when she finishes.
  drag_above_level(tab, 22.5)
  expect verdict(tab) == refusal and points(tab) == "20 points"
  tab.click("I've found them all")
  expect tab.is_visible("You found 2 of 13") and verdict(tab) == []
}

test "the honeycomb's limit is tighter" {
  set_time_limit(120s)
  tab = open_at(Plan.of_edition(2, :fresh(:p6m), 1))
  expect tab.is_visible("Twelve-point suns")
  drag_above_level(tab, 15.0)
  expect verdict(tab) == refusal and tab.count(parts.attempts) == 0
  drag_above_level(tab, 8.0)
  expect verdict(tab)[0] == "Level mirror +10"
  drag_above_level(tab, 22.0)
  expect verdict(tab)[0] == "Slanted mirror +10"
}

test "the keyboard can't mark a line between the grid's either" {
  tab = open_page()
  tab.focus(parts.board)
  press_each(tab, ["right", "enter", "right", "right"])
  expect paths(tab, "draft") == 1
  tab.press("up")
  expect paths(tab, "draft") == 0
  tab.press("enter")
  expect_refusal(tab)
}

test "there's no dashed line while she aims between the grid's lines" {
  set_time_limit(120s)
  tab = open_page()
  click_at(tab, 0.0, 0.0)

  // The pin that's nearest to this aim lies on a true mirror.
  point_at(tab, 0.55, -0.23)
  expect paths(tab, "draft") == 0
  point_at(tab, 0.55, -0.1)
  expect tab.attribute(css(".draft .line"), "d") == "M-1380 0L1380 0"
}

test "a drag begins a new mirror though a pin is held, and a click finishes the held one" {
  set_time_limit(120s)
  tab = open_page()
  click_at(tab, 0.5, 0.0)
  wait(1s)
  drag(tab, (0.0, -1.0), (0.0, 2.0))
  expect verdict(tab)[0] == "Upright mirror +10"
  expect tab.texts(parts.attempts) == ["Upright mirror +10"]
  click_at(tab, 0.5, 0.0)
  click_at(tab, 0.5, 1.0)
  expect verdict(tab)[0] == "Not an upright mirror"
}

type Earlier = nothing | click_elsewhere | click_on_start | click_on_end | key_press

test "a drag saves the same mirror, whatever was left held before it" {
  set_time_limit(120s)
  earlier = Earlier.all[each(0..Earlier.all.size)]
  is_finger = each(false, true)
  tab = open_page()
  match earlier {
    :nothing => {}
    :click_elsewhere => click_at(tab, -0.5, 1.0)
    :click_on_start => click_at(tab, 1.0, -1.0)
    :click_on_end => click_at(tab, 1.0, 1.0)
    :key_press => press_each(tab, ["m", "left", "enter"])
  }

  if is_finger {
    touch(tab, 1.04, -1.0)
    slide_finger(tab, 1.0, 1.0)
  } else {
    point_at(tab, 1.04, -1.0)
    tab.pointer_down()
    point_at(tab, 1.0, 1.0)
  }

  expect tab.attribute(css(".draft .line"), "d") == "M200 -1580L200 1180"
  if is_finger { tab.finger_up() } else { tab.pointer_up() }
  saved = saved_progress(tab)
  expect saved.marks.map(mark => mark) == [Mark.mirror(pin(2, -2), :upright)]
  expect tab.has_text(parts.instruction, "Drag from a pin")
}

test "a shaky tap still finishes a held mirror, and a drag still goes on with a patch" {
  set_time_limit(120s)
  tab = open_page()
  click_at(tab, 0.0, 0.0)
  touch(tab, 0.0, 1.0)
  slide_finger(tab, 0.1, 1.0)
  tab.finger_up()
  expect verdict(tab)[0] == "Upright mirror +10"

  tab.click("Repeat")
  click_at(tab, 0.0, 0.0)
  drag(tab, (-1.0, 0.0), (1.0, 1.0))
  drag(tab, (0.0, -1.0), (2.0, 0.0))
  expect verdict(tab)[0] == "The smallest repeat +10"
}
