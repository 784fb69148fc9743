// Helpers that work the board as a person does. Places are in cells from its middle.
import test_tabs { BrowserTab, css, wait }
import ../making/vector { Vector, on_wall, polar }
import ../panel/tools
import ../panel/wording
import ../rules/grid { Grid }
import ../rules/mark { Mark }
import ../rules/shades { Shade }

const wall = css(".wall")

pub fn point_at(tab: BrowserTab, x: F64, y: F64) { tab.point_at(wall, 200.0 * x, 200.0 * y) }

pub fn click_at(tab: BrowserTab, x: F64, y: F64) {
  point_at(tab, x, y)
  tab.pointer_down()
  tab.pointer_up()
}

pub fn drag(tab: BrowserTab, from: (F64, F64), to: (F64, F64)) {
  point_at(tab, from.0, from.1)
  tab.pointer_down()
  point_at(tab, to.0, to.1)
  tab.pointer_up()
}

pub fn touch(tab: BrowserTab, x: F64, y: F64, finger: Int = 1) {
  tab.finger_down(wall, 200.0 * x, 200.0 * y, finger: finger)
}

pub fn slide_finger(tab: BrowserTab, x: F64, y: F64, finger: Int = 1) {
  tab.finger_move(wall, 200.0 * x, 200.0 * y, finger: finger)
}

pub fn tap_at(tab: BrowserTab, x: F64, y: F64) {
  touch(tab, x, y)
  tab.finger_up()
}

pub fn swipe(tab: BrowserTab, from: (F64, F64), to: (F64, F64)) {
  touch(tab, from.0, from.1)
  slide_finger(tab, to.0, to.1)
  tab.finger_up()
}

// Waits for the copy to land, and to be lifted off again if it fits.
pub fn settle() { wait(3s) }

pub fn points(tab: BrowserTab) -> Text {
  settle()
  tab.texts(css(".points")).join("")
}

pub fn verdict(tab: BrowserTab) -> List<Text> {
  settle()
  tab.texts(css(".verdict h3, .verdict p"))
}

pub fn expect_in_window(tab: BrowserTab, targets: [Text], width: Int, height: Int) {
  for target in targets {
    box = tab.bounding_box(target)
    expect box.x >= 0.0 and box.x + box.width <= F64(width)
    expect box.y >= 0.0 and box.y + box.height <= F64(height)
  }
}

// What's in the notes can also be hidden by scrolling those, or the panel.
pub fn expect_notes_in_view(tab: BrowserTab, targets: [Text], width: Int, height: Int) {
  expect_in_window(tab, targets, width, height)
  for frame in tab.bounding_boxes(css(".panel, .notes")) {
    for box in targets.map(target => tab.bounding_box(target)) {
      expect box.y >= frame.y and box.y + box.height <= frame.y + frame.height
    }
  }
}

pub fn paths(tab: BrowserTab, look: Str) -> Int { tab.count(css(".symbol.{look}")) }

// Makes a mark by pointing at its pins, with the tool that it needs.
pub fn make(tab: BrowserTab, mark: Mark, grid: Grid) {
  tab.click(css(".tools button", text: tools.label(wording.tool_for(mark))))
  places: List<Vector> = match mark {
    :mirror(through, slope) => {
      pin = on_wall(through, grid)
      [pin, pin + polar(0.6, F64(slope.degrees))]
    }
    :glide(through, _, _) => [
      on_wall(through, grid),
      on_wall(through.plus(mark.slide_along(grid)), grid),
    ]
    :turn(center, _) => [on_wall(center, grid)]
    :repeat(patch) => patch.corners()[..3].map(corner => on_wall(corner, grid))
  }

  for place in places { click_at(tab, place.x, place.y) }
}

// In the open Glazes dialog, picks the glaze that's shown in one shade, and chooses another for it.
pub fn choose(tab: BrowserTab, shown: Shade, shade: Shade) {
  tab.click(css(".seven button", text: shown.name))
  tab.click(css(".shelf button", text: shade.name))
}

// The outlines that one of the board's layers has in this shade.
pub fn shapes(tab: BrowserTab, layer: Str, shade: Shade) -> List<Text> {
  path = tab.attribute(css("{layer} path[fill='{shade.color}']"), "d") else ""
  path.split('M').list().filter(shape => not shape.is_empty()).map(shape => Text(shape))
}
