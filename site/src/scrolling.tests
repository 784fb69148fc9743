// However far she has scrolled beside the board, the page's next answer has to come into view.
import test_tabs { BrowserTab, css }
import ./helpers/eyes { expect_in_window, expect_notes_in_view, points, settle, verdict }
import ./helpers/hands { drag, mark_mirrors_and_turns }
import ./helpers/opening { open_at, open_page }
import ./helpers/parts
import ./making/plan { Plan }
import ./rules/mark { Mark }
import ./rules/samples { pin }
import ./rules/skill { Slip }

with test_tabs

const card: List<Text> = [parts.headline, parts.slider]

fn expect_ending_in_view(tab: BrowserTab, width: Int, height: Int) {
  expect_notes_in_view(tab, [css(".family h3")], width, height)
  expect_in_window(tab, [parts.result], width, height)
  expect tab.bounding_box(parts.result).y >= tab.bounding_box(parts.panel).y
}

// Scrolls to the last of her marks, and sees that this has hidden the first note's headline.
fn scroll_to_end(tab: BrowserTab) {
  settle()
  tab.scroll_by(css(".attempts li:last-child"), 0.0, 2000.0)
  settle()
  tops = tab.bounding_boxes(parts.scrolling_boxes).map(box => box.y)
  headline = tab.bounding_boxes(css(".note h3"))[0]
  expect tops.any(top => headline.y < top)
}

test "on a laptop, a mark, finishing and a missed mark each bring their headline back" {
  set_time_limit(120s)
  tab = open_page()
  tab.resize(1366, 657)
  mark_mirrors_and_turns(tab)
  tab.click("Glide")
  drag(tab, (0.5, 0.0), (0.5, 1.0))
  expect points(tab) == "110 points"

  tab.click("Mirror")
  scroll_to_end(tab)
  drag(tab, (0.5, 0.0), (0.5, 1.0))
  expect verdict(tab)[0] == "Not an upright mirror"
  expect_notes_in_view(tab, card, 1366, 657)

  scroll_to_end(tab)
  tab.click("I've found them all")
  expect tab.texts(css("#result, .family h3"))
    == ["You found 11 of 13, and imagined 1", "Its family is p4m"]
  expect_ending_in_view(tab, 1366, 657)

  scroll_to_end(tab)
  tab.click(parts.missed_chip("Glide"))
  expect verdict(tab)[0] == "Glide"
  expect_notes_in_view(tab, card, 1366, 657)
}

test "in any sideways window, whatever changes the first note brings it into view" {
  set_time_limit(120s)
  (width, height) = each((667, 360), (915, 412), (800, 600), (1280, 545), (1366, 657), (1920, 1080))

  // This near miss has a square grid, so all of these are false. They make a long list.
  var marks = List<Mark>()
  for y in -4..=4 {
    for x in -4..=4 { marks.push(:turn(pin(x, y), :third)) }
  }

  slip = Slip { skill: :quarter_turn, way: :imagined }
  tab = open_at(Plan.newest(:near_miss(slip), 4), marks: marks)
  tab.resize(width, height)

  // The first is new, and the second is the same mark again.
  for _ in 0..2 {
    scroll_to_end(tab)
    drag(tab, (0.0, 0.0), (0.0, 1.0))
    settle()
    expect_notes_in_view(tab, card, width, height)
    tab.press("escape")
  }

  scroll_to_end(tab)
  drag(tab, (0.0, 0.0), (1.0, 0.5))
  expect verdict(tab)[0] == "No mirror runs that way"
  expect_notes_in_view(tab, [parts.headline], width, height)

  last_chip = css(".attempts li:last-child button")
  for control in [last_chip, "I've found them all", last_chip, "Test it on the twin"] {
    scroll_to_end(tab)
    tab.click(control)
    settle()
    if control == "I've found them all" {
      expect_ending_in_view(tab, width, height)
    } else {
      expect_notes_in_view(tab, card, width, height)
    }

    expect_in_window(tab, [parts.board], width, height)
  }
}
