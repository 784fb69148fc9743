// A touch that has had two fingers on the board is no mark.
import test_tabs { BrowserTab, css }
import ./hands { open_phone, paths, points, slide_finger, swipe, tap_at, touch, verdict }

with test_tabs

fn spread_fingers(tab: BrowserTab) {
  touch(tab, 0.5, -0.5)
  touch(tab, 0.5, 0.5, finger: 2)
  slide_finger(tab, 0.5, -1.5)
  slide_finger(tab, 0.5, 1.5, finger: 2)
}

test "a pinch makes no mark, and nothing is learned from it" {
  set_time_limit(120s)
  tab = open_phone(390, 664)
  for tool in ["Mirror", "Glide", "Quarter turn"] {
    tab.tap(tool)
    spread_fingers(tab)
    for finger in [1, 2] { tab.finger_up(finger: finger) }
    expect points(tab) == "0 points" and tab.count(css(".verdict, .attempts")) == 0
  }

  tab.tap("Mirror")
  swipe(tab, (0.0, 0.0), (0.0, -1.0))
  expect verdict(tab)[0] == "Upright mirror +10" and points(tab) == "10 points"
  tab.tap("I've found them all")
  expect tab.texts(css("#result")) == ["You found 1 of 13"]
}

test "a pinch lets go of a patch's corners, though its first finger stays on" {
  set_time_limit(120s)
  tab = open_phone(390, 664)
  tab.tap("Repeat")
  for (x, y) in [(0.0, 0.0), (1.0, 1.0)] { tap_at(tab, x, y) }
  expect tab.has_text(css("#instruction"), "third corner")
  spread_fingers(tab)
  tab.finger_up(finger: 2)
  expect points(tab) == "0 points" and paths(tab, "draft") == 0
  tab.finger_up()
  expect points(tab) == "0 points" and tab.count(css(".verdict, .attempts")) == 0
  expect tab.has_text(css("#instruction"), "first corner")

  for (x, y) in [(-1.0, 0.0), (0.0, -1.0), (1.0, 0.0)] { tap_at(tab, x, y) }
  expect verdict(tab)[0] == "The smallest repeat +10" and points(tab) == "10 points"
}
