// On a phone the panel is below the board, and a verdict has to show without moving the board.
import test_tabs { BrowserTab, css }
import ./helpers/eyes { expect_in_window, settle, verdict }
import ./helpers/hands { choose, click_each, drag, slide_finger, store_work, touch }
import ./helpers/opening { open_page }
import ./helpers/parts
import ./rules/shades { Shade }

with test_tabs

test "the page fits a phone" {
  set_time_limit(120s)
  tab = open_page()
  tab.resize(360, 740)
  expect not tab.overflows_horizontally(css("html"))
  tools = tab.bounding_box(parts.tools)
  expect tools.y + tools.height < 740.0
  tab.click("Notebook")
  last_column = tab.bounding_box(css("th", text: "Lately"))
  expect last_column.x + last_column.width < 360.0
}

test "a small phone shows the board, the verdict and the slider together" {
  set_time_limit(120s)
  tab = open_page()
  tab.resize(390, 664)
  before = tab.bounding_box(parts.board)
  drag(tab, (0.5, 0.0), (0.5, 1.0))
  expect verdict(tab)[0] == "Not an upright mirror"
  expect_in_window(tab, [parts.board, parts.headline, parts.slider], 390, 664)
  expect tab.bounding_box(parts.board) == before and before.width == 366.0
}

// Scrolls whatever can be scrolled below the board to its end, and sees that the footer is there.
fn scroll_to_footer(tab: BrowserTab, width: Int, height: Int) {
  tab.scroll_by(parts.tools, 0.0, 2000.0)
  settle()
  expect_in_window(tab, [parts.footer], width, height)
}

test "on any upright phone, each answer shows beside a still board, even if she had scrolled" {
  set_time_limit(120s)
  (width, height) = each((390, 664), (320, 568), (375, 553), (412, 915), (768, 900))
  tab = open_page()
  tab.resize(width, height)
  before = tab.bounding_box(parts.board)

  scroll_to_footer(tab, width, height)
  touch(tab, 0.5, 0.0)
  expect tab.bounding_box(parts.board) == before
  slide_finger(tab, 0.5, 1.0)
  tab.finger_up()
  expect verdict(tab)[0] == "Not an upright mirror" and tab.bounding_box(parts.board) == before
  expect_in_window(tab, [parts.board, parts.tools, parts.headline, parts.slider], width, height)

  // This has the longest headline.
  tab.click("Repeat")
  scroll_to_footer(tab, width, height)
  click_each(tab, [(0.0, 0.0), (2.0, 0.0), (2.0, 2.0)])
  expect verdict(tab)[0] == "It repeats, but isn't the smallest +5"
  expect_in_window(tab, [parts.board, parts.headline, parts.slider], width, height)
  expect tab.bounding_box(parts.board) == before

  tab.click("Mirror")
  scroll_to_footer(tab, width, height)
  drag(tab, (0.0, 0.0), (1.0, 0.5))
  expect verdict(tab)[0] == "No mirror runs that way" and tab.bounding_box(parts.board) == before
  expect_in_window(tab, [parts.board, parts.headline], width, height)
  expect not tab.overflows_horizontally(css("html, .panel, .tools button"))
}

test "a new pattern begins with its tools in view, and a listed mark shows its verdict" {
  set_time_limit(120s)
  tab = open_page()
  tab.resize(390, 664)
  (before, tools) = (tab.bounding_box(parts.board), tab.bounding_box(parts.tools))
  drag(tab, (0.5, 0.0), (0.5, 1.0))
  settle()
  scroll_to_footer(tab, 390, 664)
  tab.click("Upright mirror false")
  expect verdict(tab)[0] == "Not an upright mirror" and tab.bounding_box(parts.tools) == tools

  scroll_to_footer(tab, 390, 664)
  tab.click("I've found them all")
  settle()
  tab.click("Next pattern")
  settle()
  expect tab.bounding_box(parts.board) == before and tab.bounding_box(parts.tools) == tools
}

test "the line on lost work is in view, and moves neither the board nor a verdict" {
  set_time_limit(120s)
  tab = open_page()
  tab.resize(390, 664)
  before = tab.bounding_box(parts.board)
  store_work(tab, "\{not json")
  tab.reload()
  expect_in_window(tab, [parts.loss_notice], 390, 664)
  drag(tab, (0.5, 0.0), (0.5, 1.0))
  expect verdict(tab)[0] == "Not an upright mirror" and tab.bounding_box(parts.board) == before
  expect_in_window(tab, [parts.board, parts.headline, parts.slider], 390, 664)
  tab.click("Dismiss")
  expect tab.count(parts.loss_notice) == 0 and tab.bounding_box(parts.board) == before
}

test "a glide's verdict fits a small phone, and so does its review after finishing" {
  set_time_limit(120s)
  tab = open_page()
  tab.resize(390, 664)
  before = tab.bounding_box(parts.board)
  targets: List<Text> = [parts.board, parts.headline, parts.slider]
  tab.click("Glide")
  for (from, to, headline) in [
    ((0.5, 0.0), (0.6, 0.9), "Glide +10"),
    ((-1.5, 0.5), (1.5, 0.5), "It glides, but isn't the shortest +5"),
    ((0.0, -1.0), (0.0, 1.0), "Right, but it needs no slide"),
  ] {
    drag(tab, from, to)
    expect verdict(tab)[0] == headline and tab.bounding_box(parts.board) == before
    expect_in_window(tab, targets, 390, 664)
  }

  tab.click("I've found them all")
  tab.click(parts.missed_chip("Glide"))
  expect verdict(tab)[0] == "Glide"
  expect_in_window(tab, targets, 390, 664)
}

test "on any upright phone, a finger reaches the whole shelf, and the verdict still fits after" {
  set_time_limit(120s)
  (width, height) = each((390, 664), (320, 568), (375, 553), (412, 915), (768, 900))
  tab = open_page()
  tab.resize(width, height)
  before = tab.bounding_box(parts.board)
  drag(tab, (0.5, 0.0), (0.5, 1.0))
  tab.tap("Glazes")

  // This gives the seven their longest names.
  choose(tab, :ivory, :pistachio)
  settle()
  buttons = Shade.all.map(shade => parts.shelf_button(shade))
  expect_in_window(tab, buttons + [css(".seven"), "The usual glazes", "Close"], width, height)
  expect not tab.overflows_horizontally(css("html, dialog, fieldset, .shade"))
  if width == 390 { expect not tab.bounding_box(parts.dialog).overlaps(before) }

  tab.tap(parts.glaze_button(:turquoise))
  tab.tap(parts.shelf_button(:honey))
  tab.tap("Close")
  expect verdict(tab)[1].contains("cobalt lands on honey")
    and tab.bounding_box(parts.board) == before
  expect_in_window(tab, [parts.board, parts.headline, parts.slider], width, height)
}
