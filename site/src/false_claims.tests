// How often a false claim counts, when she tries it in more than one place.
import test_tabs { BrowserTab, css }
import ./helpers/eyes { notebook_row, verdict }
import ./helpers/hands { click_at, click_each, drag }
import ./helpers/opening { open_page }
import ./helpers/parts
import ./rules/skill { Skill }

with test_tabs

fn expect_false(tab: BrowserTab, headline: Str) {
  expect verdict(tab)[0] == headline and tab.is_visible("Press the board to lift the copy")
  tab.press("escape")
}

// The notebook's column, from upright mirrors down to glides.
fn imagined(tab: BrowserTab) -> Text {
  tab.click("Notebook")
  Skill.all.map(skill => notebook_row(tab, skill)[3]).join(" ")
}

test "a false line counts once, from any of its pins and in any repeat" {
  set_time_limit(120s)
  has_level = each(false, true)
  tab = open_page()
  for (x, y) in [(0.5, -1.0), (0.5, 0.0), (0.5, 1.0), (-0.5, 0.0)] {
    drag(tab, (x, y), (x, y + 1.0))
    expect_false(tab, "Not an upright mirror")
  }

  if has_level {
    drag(tab, (0.0, 0.5), (1.0, 0.5))
    expect_false(tab, "Not a level mirror")
  }

  tab.click("I've found them all")
  expect tab.texts(parts.result) == ["You found 0 of 13, and imagined {1 + Int(has_level)}"]
  expect imagined(tab) == "1 {Int(has_level)} 0 0 0 0 0 0 0 0"
}

test "false turns count by size and center, and false patches by their sides" {
  set_time_limit(120s)
  tab = open_page()
  tab.click("Quarter turn")
  for x in [0.5, -1.5, -0.5] {
    click_at(tab, x, 0.0)
    expect_false(tab, "Not a quarter turn")
  }

  tab.click("Half turn")
  click_at(tab, 0.5, 0.0)
  expect_false(tab, "Not a half turn")
  tab.click("Repeat")
  for corners in [[(0.0, 0.0), (1.0, 0.0), (1.0, 1.0)], [(-1.0, 0.0), (-1.0, 1.0), (0.0, 1.0)]] {
    click_each(tab, corners)
    expect_false(tab, "Not a repeat")
  }

  tab.click("I've found them all")
  expect tab.texts(parts.result) == ["You found 0 of 13, and imagined 4"]
  expect tab.count(css(".attempts .is-wrong")) == 6
  expect imagined(tab) == "0 0 0 0 1 0 2 0 1 0"
}
