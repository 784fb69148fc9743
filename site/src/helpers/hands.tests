// Helpers that work the board as a person does. Places are in cells from its middle.
import test_tabs { BrowserTab }
import ../making/vector { Vector, on_wall, polar }
import ../panel/tools
import ../panel/wording
import ../rules/grid { Grid }
import ../rules/mark { Mark }
import ../rules/shades { Shade }
import ./parts

pub fn point_at(tab: BrowserTab, x: F64, y: F64) { tab.point_at(parts.wall, 200.0 * x, 200.0 * y) }

pub fn click_at(tab: BrowserTab, x: F64, y: F64) {
  point_at(tab, x, y)
  tab.pointer_down()
  tab.pointer_up()
}

pub fn click_each(tab: BrowserTab, places: [(F64, F64)]) {
  for (x, y) in places { click_at(tab, x, y) }
}

pub fn drag(tab: BrowserTab, from: (F64, F64), to: (F64, F64)) {
  point_at(tab, from.0, from.1)
  tab.pointer_down()
  point_at(tab, to.0, to.1)
  tab.pointer_up()
}

pub fn touch(tab: BrowserTab, x: F64, y: F64, finger: Int = 1) {
  tab.finger_down(parts.wall, 200.0 * x, 200.0 * y, finger: finger)
}

pub fn slide_finger(tab: BrowserTab, x: F64, y: F64, finger: Int = 1) {
  tab.finger_move(parts.wall, 200.0 * x, 200.0 * y, finger: finger)
}

pub fn tap_at(tab: BrowserTab, x: F64, y: F64) {
  touch(tab, x, y)
  tab.finger_up()
}

pub fn swipe(tab: BrowserTab, from: (F64, F64), to: (F64, F64)) {
  touch(tab, from.0, from.1)
  slide_finger(tab, to.0, to.1)
  tab.finger_up()
}

pub fn press_each(tab: BrowserTab, keys: [Str]) {
  for key in keys { tab.press(key) }
}

// Makes a mark by pointing at its pins, with the tool that it needs.
pub fn make(tab: BrowserTab, mark: Mark, grid: Grid) {
  tab.click(parts.tool_button(tools.label(wording.tool_for(mark))))
  places: List<Vector> = match mark {
    :mirror(through, slope) => {
      pin = on_wall(through, grid)
      [pin, pin + polar(0.6, F64(slope.degrees))]
    }
    :glide(through, _, _) => [
      on_wall(through, grid),
      on_wall(through.plus(mark.slide_along(grid)), grid),
    ]
    :turn(center, _) => [on_wall(center, grid)]
    :repeat(patch) => patch.corners()[..3].map(corner => on_wall(corner, grid))
  }

  for place in places { click_at(tab, place.x, place.y) }
}

// Marks the first pattern's six mirrors, and its four centers at their finest turns.
pub fn mark_mirrors_and_turns(tab: BrowserTab) {
  tab.click("Mirror")
  for to in [(0.0, 1.0), (1.0, 0.0), (1.0, 1.0), (1.0, -1.0)] { drag(tab, (0.0, 0.0), to) }
  for to in [(2.0, 1.0), (2.0, -1.0)] { drag(tab, (1.0, 0.0), to) }
  tab.click("Quarter turn")
  click_each(tab, [(0.0, 0.0), (1.0, 0.0)])
  tab.click("Half turn")
  click_each(tab, [(-0.5, 0.5), (0.5, 0.5)])
}

// Marks the first pattern's two glides.
pub fn mark_glides(tab: BrowserTab) {
  tab.click("Glide")
  for to in [(0.5, 1.5), (1.5, 0.5)] { drag(tab, (0.5, 0.5), to) }
}

// Finishing a pattern that has no marks has to be confirmed.
pub fn finish_unmarked(tab: BrowserTab) {
  for label in ["I've found them all", "Finish"] { tab.click(label) }
}

pub fn start_over(tab: BrowserTab) {
  for label in ["Notebook", "Start over", "Erase", "Close"] { tab.click(label) }
}

// Replaces her saved work. An open page hears this as another tab's doing.
pub fn store_work(tab: BrowserTab, text: Str?) { tab.store(:local, "zellige", text) }

// In the open Glazes dialog, picks the glaze that's shown in one shade, and chooses another for it.
pub fn choose(tab: BrowserTab, shown: Shade, shade: Shade) {
  tab.click(parts.glaze_button(shown))
  tab.click(parts.shelf_button(shade))
}
