// Helpers that read back what the page shows, and what it has saved.
import json
import test_tabs { BrowserTab, css, wait }
import ../rules/shades { Shade }
import ../rules/skill { Skill }
import ../state/progress { Progress }
import ./parts

// Waits for the copy to land, and to be lifted off again if it fits.
pub fn settle() { wait(3s) }

pub fn points(tab: BrowserTab) -> Text {
  settle()
  tab.texts(css(".points")).join("")
}

pub fn verdict(tab: BrowserTab) -> List<Text> {
  settle()
  tab.texts(css(".verdict h3, .verdict p"))
}

pub fn paths(tab: BrowserTab, look: Str) -> Int { tab.count(css(".symbol.{look}")) }

// The outlines that one of the board's layers has in this shade.
pub fn shapes(tab: BrowserTab, layer: Str, shade: Shade) -> List<Text> {
  path = tab.attribute(css("{layer} path[fill='{shade.color}']"), "d") else ""
  path.split('M').list().filter(shape => not shape.is_empty()).map(shape => Text(shape))
}

// The outline of each path in a layer, in the order that they're painted.
pub fn outlines(tab: BrowserTab, layer: Str) -> List<Text> {
  List.filled_by(tab.count(css("{layer} > path")), i => {
    tab.attribute(css("{layer} > path:nth-of-type({i + 1})"), "d") else panic("it has an outline")
  })
}

// The seven that the open Glazes dialog lists, by the shades that they're shown in.
pub fn listed_glazes(tab: BrowserTab) -> Text { tab.texts(css(".seven button")).join(" ") }

// The cells of the open Notebook's row for this kind, less any that are blank.
pub fn notebook_row(tab: BrowserTab, skill: Skill) -> List<Text> {
  tab.texts(css("tbody tr:nth-child({Int(skill) + 1}) td")).filter(text => text != "")
}

pub fn saved_text(tab: BrowserTab) -> Text? { tab.stored(:local, "zellige") }

pub fn saved_progress(tab: BrowserTab) -> Progress {
  json.decode<Progress>(saved_text(tab) else panic("nothing has been saved"))
}

pub fn expect_in_window(tab: BrowserTab, targets: [Text], width: Int, height: Int) {
  for target in targets {
    box = tab.bounding_box(target)
    expect box.x >= 0.0 and box.x + box.width <= F64(width)
    expect box.y >= 0.0 and box.y + box.height <= F64(height)
  }
}

// What's in the notes can also be hidden by scrolling those, or the panel.
pub fn expect_notes_in_view(tab: BrowserTab, targets: [Text], width: Int, height: Int) {
  expect_in_window(tab, targets, width, height)
  for frame in tab.bounding_boxes(parts.scrolling_boxes) {
    for box in targets.map(target => tab.bounding_box(target)) {
      expect box.y >= frame.y and box.y + box.height <= frame.y + frame.height
    }
  }
}
