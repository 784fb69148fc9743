// In a sideways window, the board, the tools and the verdict have to show together.
import test_tabs { BrowserTab, css }
import ./helpers/eyes { expect_in_window, expect_notes_in_view, settle, verdict }
import ./helpers/hands { choose, swipe, tap_at }
import ./helpers/opening { open_phone }
import ./helpers/parts
import ./rules/shades { Shade }

with test_tabs

test "a sideways phone shows the board, the tools and the verdict, and Glazes beside the board" {
  set_time_limit(120s)
  (width, height) = each((667, 375), (740, 360), (844, 390), (915, 412))
  tab = open_phone(width, height)
  before = tab.bounding_box(parts.board)
  expect_in_window(tab, [parts.board, parts.tools], width, height)
  tab.tap("Quarter turn")
  tap_at(tab, 0.0, 0.0)
  expect verdict(tab)[0] == "Quarter turn +10" and tab.count(css(".tools button")) == 7
  expect tab.bounding_box(parts.board) == before and before.width >= 280.0
  expect_in_window(tab, [parts.tools], width, height)
  expect_notes_in_view(tab, [parts.headline, parts.slider], width, height)

  tab.tap("Glazes")
  settle()
  expect tab.bounding_box(parts.board) == before
    and not tab.bounding_box(parts.dialog).overlaps(before)
  for shade in Shade.all {
    button = parts.shelf_button(shade)
    expect_in_window(tab, [button], width, height)
    tab.tap(button)
    expect tab.attribute(button, "aria-pressed") == "true"
  }
}

// These are the least size, both sides of each size where the styles change, and some between.
const widths = [667, 740, 760, 864, 865, 1024, 1366, 2560]
const heights = [360, 440, 527, 528, 544, 545, 600, 624, 625, 666, 860, 1300]

fn expect_fit_in_each_window(tab: BrowserTab) {
  for width in widths {
    for height in heights.filter(height => height < width) {
      tab.resize(width, height)
      wall = tab.bounding_box(parts.board)
      expect wall.width >= 280.0 and wall.height == wall.width
      if tab.count(parts.dialog) > 0 {
        expect_in_window(tab, [parts.dialog, css(".shelf"), "Close"], width, height)
        expect not tab.bounding_box(parts.dialog).overlaps(wall)
      }

      expect_in_window(tab, [parts.board, parts.tools, css(".masthead")], width, height)
      expect_notes_in_view(tab, [parts.headline, parts.slider], width, height)
      expect not tab.overflows_horizontally(
        css("html, .masthead, .panel > *, .tools button, dialog")
      )
    }
  }
}

type Sight = longest_headline | longest_reason | glazes

test "every sideways window has room for the longest verdicts, and for Glazes" {
  set_time_limit(120s)
  sight = Sight.all[each(0..Sight.all.size)]
  tab = open_phone(1366, 860)
  tab.tap("What's left?")
  if sight == :longest_headline {
    tab.tap("Glide")
    swipe(tab, (-1.5, 0.5), (1.5, 0.5))
    expect verdict(tab)[0] == "It glides, but isn't the shortest +5"
  } else {
    swipe(tab, (0.5, 0.0), (0.5, 1.0))
    expect verdict(tab)[1].ends_with("which the Glide tool marks.")
  }

  if sight == :glazes {
    // This gives the seven their longest names.
    tab.tap("Glazes")
    choose(tab, :ivory, :pistachio)
  }

  settle()
  expect_fit_in_each_window(tab)
}

// Swipes up the panel, which has to bring its footer into view and leave the board where it was.
fn swipe_to_footer(tab: BrowserTab, width: Int, height: Int) {
  before = tab.bounding_box(parts.board)
  for _ in 0..4 {
    panel = tab.bounding_box(parts.panel)
    tab.finger_down(parts.panel, 20.0, min(panel.height, F64(height) - panel.y) - 10.0)
    tab.finger_move(parts.panel, 20.0, 0.0)
    tab.finger_up()
  }

  settle()
  expect_in_window(tab, [parts.board, parts.footer], width, height)
  expect tab.bounding_box(parts.board) == before
}

test "on a sideways phone, she gets through a pattern without swiping on the board" {
  set_time_limit(120s)
  (width, height) = each((667, 360), (915, 412))
  tab = open_phone(width, height)
  swipe(tab, (0.5, 0.0), (0.5, 1.0))
  settle()
  for label in ["I've found them all", "Next pattern"] {
    swipe_to_footer(tab, width, height)
    tab.tap(label)
    settle()
  }

  expect tab.is_visible("Look twice")
  expect_in_window(tab, [parts.board, parts.tools, "Notebook", "How it works"], width, height)
}
