// On a phone the panel is below the board, and a verdict has to show without moving the board.
import test_tabs { BrowserTab, css }
import ./hands { drag, open_page, verdict }

with test_tabs

const board = css("#board")

fn expect_in_window(tab: BrowserTab, targets: [Text], width: Int, height: Int) {
  for target in targets {
    box = tab.bounding_box(target)
    expect box.x >= 0.0 and box.x + box.width <= F64(width)
    expect box.y >= 0.0 and box.y + box.height <= F64(height)
  }
}

test "a small phone shows the board, the verdict and the slider together" {
  set_time_limit(120s)
  tab = open_page()
  tab.resize(390, 664)
  before = tab.bounding_box(board)
  drag(tab, (0.5, 0.0), (0.5, 1.0))
  expect verdict(tab)[0] == "Not an upright mirror"
  expect_in_window(tab, [board, css(".verdict h3"), css(".verdict input")], 390, 664)
  expect tab.bounding_box(board) == before and before.width == 366.0
}
