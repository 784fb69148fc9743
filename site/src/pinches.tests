// One finger can make a mark, but a touch that has had two on the board can't.
import random { Rng }
import test_tabs { BrowserTab, css, open_blank_tab }
import ./helpers/eyes { paths, points, saved_text, settle, verdict }
import ./helpers/hands { slide_finger, store_work, swipe, tap_at, touch }
import ./helpers/opening { load, open_phone }
import ./helpers/parts

with test_tabs

fn spread_fingers(tab: BrowserTab) {
  touch(tab, 0.5, -0.5)
  touch(tab, 0.5, 0.5, finger: 2)
  slide_finger(tab, 0.5, -1.5)
  slide_finger(tab, 0.5, 1.5, finger: 2)
}

test "a finger can mark too, and a second finger or a canceled touch does no harm" {
  set_time_limit(120s)
  tab = open_blank_tab()
  tab.add_touch_screen()
  _ = load(tab)
  touch(tab, 0.0, 0.0)
  slide_finger(tab, 0.0, 1.0)
  expect paths(tab, "draft") == 1
  tab.cancel_touch()
  expect paths(tab, "draft") == 0 and points(tab) == "0 points"

  touch(tab, 0.0, 0.0)
  touch(tab, 1.5, 0.5, finger: 2)
  tab.finger_up(finger: 2)
  slide_finger(tab, 1.0, 0.0)
  tab.finger_up()
  expect points(tab) == "0 points" and tab.count(parts.attempts) == 0

  swipe(tab, (0.0, 0.0), (1.0, 0.0))
  expect points(tab) == "10 points"
  expect tab.attribute(css(".found .line"), "d") == "M-1380 0L1380 0"
}

test "a pinch makes no mark, and nothing is learned from it" {
  set_time_limit(120s)
  tab = open_phone(390, 664)
  for tool in ["Mirror", "Glide", "Quarter turn"] {
    tab.tap(tool)
    spread_fingers(tab)
    for finger in [1, 2] { tab.finger_up(finger: finger) }
    expect points(tab) == "0 points" and tab.count(css(".verdict, .attempts")) == 0
  }

  tab.tap("Mirror")
  swipe(tab, (0.0, 0.0), (0.0, -1.0))
  expect verdict(tab)[0] == "Upright mirror +10" and points(tab) == "10 points"
  tab.tap("I've found them all")
  expect tab.texts(parts.result) == ["You found 1 of 13"]
}

test "a pinch lets go of a patch's corners, though its first finger stays on" {
  set_time_limit(120s)
  tab = open_phone(390, 664)
  tab.tap("Repeat")
  for (x, y) in [(0.0, 0.0), (1.0, 1.0)] { tap_at(tab, x, y) }
  expect tab.has_text(parts.instruction, "third corner")
  spread_fingers(tab)
  tab.finger_up(finger: 2)
  expect points(tab) == "0 points" and paths(tab, "draft") == 0
  tab.finger_up()
  expect points(tab) == "0 points" and tab.count(css(".verdict, .attempts")) == 0
  expect tab.has_text(parts.instruction, "first corner")

  for (x, y) in [(-1.0, 0.0), (0.0, -1.0), (1.0, 0.0)] { tap_at(tab, x, y) }
  expect verdict(tab)[0] == "The smallest repeat +10" and points(tab) == "10 points"
}

test "a finger that lands beside the board spoils a mark only if it slides onto the board" {
  set_time_limit(120s)
  slides_on = each(false, true)
  tab = open_phone(390, 664)
  touch(tab, 0.0, 0.0)
  tab.finger_down(parts.eyebrow, 20.0, 5.0, finger: 2)
  tab.finger_move(parts.eyebrow, 20.0, if slides_on { -60.0 } else { 30.0 }, finger: 2)
  slide_finger(tab, 0.0, -1.0)
  for finger in [1, 2] { tab.finger_up(finger: finger) }
  expect points(tab) == if slides_on { "0 points" } else { "10 points" }
}

type Ending = off_board | behind_dialog | after_new_tool | after_new_pattern

test "however a pinch ends, the board takes the next touch" {
  set_time_limit(120s)
  ending = Ending.all[each(0..Ending.all.size)]
  tab = open_phone(390, 664)
  tab.tap("Quarter turn")
  touch(tab, 0.0, 0.0)
  touch(tab, 1.0, 0.0, finger: 2)
  match ending {
    :off_board => slide_finger(tab, 0.0, 4.0)
    :behind_dialog => tab.press("n")
    :after_new_tool => tab.press("2")
    :after_new_pattern => store_work(tab, `{"plan":{"lesson":{"fresh":"p6"},"seed":1}}`)
  }

  settle()
  for finger in [1, 2] { tab.finger_up(finger: finger) }
  if tab.count(parts.dialog) > 0 { tab.press("escape") }
  settle()
  tap_at(tab, 0.0, 0.0)
  settle()
  expect tab.count(parts.attempts) == 1
}

type Earlier = nothing | tap | two_taps | left_copy

fn any_pin(edit rng: Rng) -> (F64, F64) {
  (F64(rng.between(-4, 4)) / 2.0, F64(rng.between(-4, 4)) / 2.0)
}

// Two fingers land, and then up to three come, move and go at random until none is left, or the
// touch is interrupted. This returns where the last thing happened.
fn fumble(tab: BrowserTab, edit rng: Rng) -> (F64, F64) {
  var place = any_pin(edit rng)
  touch(tab, place.0, place.1)
  if rng.chance(0.5) { slide_finger(tab, place.0, -place.1) }
  place = any_pin(edit rng)
  touch(tab, place.0, place.1, finger: 2)

  var down = Map.of([1, 2], finger => (finger, place))
  for _ in 0..8 {
    finger = 1 + rng.below(3)
    place = any_pin(edit rng)
    if not down.has(finger) {
      touch(tab, place.0, place.1, finger: finger)
      down[finger] = place
    } else if rng.chance(0.3) {
      slide_finger(tab, place.0, place.1, finger: finger)
      down[finger] = place
    } else {
      tab.finger_up(finger: finger)
      place = down.swap_remove(finger) else panic("it was down")
      if down.is_empty() { return place }
    }
  }

  tab.cancel_touch()
  place
}

test "whatever her fingers do once two are on the board, only the next touch counts" {
  set_time_limit(120s)
  tools = ["Mirror", "Glide", "Repeat", "Quarter turn"]
  seed = each(0..2 * tools.size)
  tool = tools[seed % tools.size]
  var rng = random.new(seed)
  tab = open_phone(390, 664)
  tab.tap(tool)
  unheld = tab.texts(parts.instruction)
  for earlier in Earlier.all {
    tab.tap(parts.tool_button(tool))
    settle()
    match earlier {
      :nothing => {}
      :tap => tap_at(tab, 0.0, 0.0)
      :two_taps => for x in [0.0, 1.0] { tap_at(tab, x, x) }
      :left_copy => {
        if tab.count(parts.slider) == 0 { tab.tap("Show me a mirror") }
        tab.type("Move the copy", "50")
      }
    }

    settle()
    saved = saved_text(tab)
    (x, y) = fumble(tab, edit rng)
    expect saved_text(tab) == saved and tab.count(css(".is-refused, .draft")) == 0
    expect tab.texts(parts.instruction) == unheld

    // This comes at once and in the same place, but isn't the second half of a double tap.
    tap_at(tab, x, y)
    expect tab.texts(parts.instruction) != unheld or tab.is_visible("Turning the copy…")
  }
}

test "a pinch on the board behind Glazes makes no mark either" {
  set_time_limit(120s)
  tab = open_phone(390, 664)
  for label in ["Quarter turn", "Glazes"] { tab.tap(label) }
  settle()
  for (finger, x) in [(1, 100.0), (2, 200.0)] {
    tab.finger_down(parts.dialog, x, -200.0, finger: finger)
    settle()
  }

  for finger in [2, 1] { tab.finger_up(finger: finger) }
  expect points(tab) == "0 points" and tab.count(css(".attempts")) == 0
}
