// In a sideways window, the board, the tools and the verdict have to show together.
import test_tabs { css }
import ./hands { expect_in_window, expect_notes_in_view, open_phone, settle, tap_at, verdict }
import ./rules/shades { Shade }

with test_tabs

const board = css("#board")
const headline = css(".verdict h3")
const slider = css(".verdict input")

test "a sideways phone shows the board, the tools and the verdict, and Glazes beside the board" {
  set_time_limit(120s)
  (width, height) = each((667, 375), (740, 360), (844, 390), (915, 412))
  tab = open_phone(width, height)
  before = tab.bounding_box(board)
  expect_in_window(tab, [board, css(".tools")], width, height)
  tab.tap("Quarter turn")
  tap_at(tab, 0.0, 0.0)
  expect verdict(tab)[0] == "Quarter turn +10" and tab.count(css(".tools button")) == 7
  expect tab.bounding_box(board) == before and before.width >= 280.0
  expect_in_window(tab, [css(".tools")], width, height)
  expect_notes_in_view(tab, [headline, slider], width, height)

  tab.tap("Glazes")
  settle()
  expect tab.bounding_box(board) == before and not tab.bounding_box(css("dialog")).overlaps(before)
  for shade in Shade.all {
    button = css(".shelf button", text: shade.name)
    expect_in_window(tab, [button], width, height)
    tab.tap(button)
    expect tab.attribute(button, "aria-pressed") == "true"
  }
}
