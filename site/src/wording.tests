// What the verdict card and the hint say of each kind of mark, on the first pattern.
import test_tabs { BrowserTab }
import ./helpers/eyes { points, verdict }
import ./helpers/hands { click_each, mark_glides, mark_mirrors_and_turns }
import ./helpers/opening { open_page }
import ./helpers/parts

with test_tabs

// Picks up a tool, which lifts any copy that's left, and then chooses these pins.
fn card_for(tab: BrowserTab, tool: Str, pins: [(F64, F64)]) -> List<Text> {
  tab.click(parts.tool_button(tool))
  click_each(tab, pins)
  verdict(tab)
}

test "a false turn's card says what's wrong, and rings pieces only if their shapes line up" {
  set_time_limit(120s)
  tab = open_page()
  expect card_for(tab, "Sixth turn", [(0.0, 0.0)]) == [
    "Not a sixth turn",
    "One star by itself may turn that far, but the rows of stars don't line up.",
  ]
  expect tab.count(parts.rings) == 0

  expect card_for(tab, "Quarter turn", [(0.5, 0.0)])
    == ["Not a quarter turn", "The copy's pieces don't line up with the ones beneath."]
  expect tab.count(parts.rings) == 0

  expect card_for(tab, "Half turn", [(0.5, 0.0)])
    == ["Not a half turn", "The ringed pieces don't match. For one, cobalt lands on turquoise."]
  expect tab.count(parts.rings) == 1
}

test "a right turn or patch is told apart as partial, best or already marked" {
  set_time_limit(120s)
  tab = open_page()
  expect card_for(tab, "Half turn", [(0.0, 0.0)])[1]
    == "That turn fits, and so does a finer one around the same pin."
  expect card_for(tab, "Quarter turn", [(1.0, 1.0)])[0] == "Quarter turn +5"
  expect card_for(tab, "Half turn", [(-1.0, 1.0)])[1]
    == "You've already marked this turn or a finer one, here or in another repeat."

  expect card_for(tab, "Repeat", [(0.0, 0.0), (2.0, 0.0), (2.0, 2.0)])[1]
    == "Both slides fit. A smaller patch would make the same pattern."
  expect card_for(tab, "Repeat", [(-1.0, 0.0), (0.0, -1.0), (1.0, 0.0)])
    == ["The smallest repeat +5", "Both slides fit, and no smaller patch would do."]
  expect card_for(tab, "Repeat", [(0.0, 0.0), (1.0, 1.0), (2.0, 0.0)])[1]
    == "You've already found a patch that's as small as this."
  expect points(tab) == "20 points"
}

test "the hint comes down to the smallest repeat, and then to nothing" {
  set_time_limit(120s)
  tab = open_page()
  tab.click("What's left?")
  mark_mirrors_and_turns(tab)
  mark_glides(tab)
  expect points(tab) == "120 points" and tab.is_visible("Still to find: the smallest repeat.")
  tab.click("Repeat")
  click_each(tab, [(0.0, 0.0), (2.0, 0.0), (1.0, 1.0)])
  expect points(tab) == "130 points" and tab.is_visible("There's nothing left to find.")
}
