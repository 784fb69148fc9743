// The example in README.md, under "Play a pattern".
import test_tabs
import ./helpers/eyes { verdict }
import ./helpers/hands { click_at, drag, finish_unmarked }
import ./helpers/opening { open_page }
import ./helpers/parts

with test_tabs

test "the README's example runs as shown" {
  set_time_limit(120s)
  tab = open_page()
  expect tab.is_visible("Eight-fold rosettes")
  drag(tab, (0.0, 0.0), (0.0, -1.0))
  expect verdict(tab)[0] == "Upright mirror +10"
  tab.click("Quarter turn")
  click_at(tab, 0.0, 0.0)
  expect verdict(tab)[0] == "Quarter turn +10"
  tab.click("Half turn")
  click_at(tab, 0.5, 0.0)
  expect verdict(tab)[0] == "Not a half turn" and tab.count(parts.rings) == 1

  tab.click("I've found them all")
  expect tab.texts(parts.result) == ["You found 2 of 13, and imagined 1"]
  expect tab.is_visible("Its family is p4m")

  tab.click("Next pattern")
  expect tab.texts(parts.eyebrow) == ["Pattern 2 · a near miss"]
  finish_unmarked(tab)
  expect tab.has_text(parts.trick_card, "imagined a half turn, so the circled piece destroys one")
  tab.click("Test it on the twin")
  expect verdict(tab)[0] == "Half turn"
}
