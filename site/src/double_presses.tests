// Some people double-click everything. Whatever is in her hand, that has to do what one click does.
import test_tabs { BrowserTab, open_blank_tab, wait }
import ./helpers/eyes { points, saved_text, settle, verdict }
import ./helpers/hands { click_at, drag, point_at, touch }
import ./helpers/opening { first_plan_before_glides, load, middle_mirror, open_at, open_page }
import ./helpers/parts

with test_tabs

type Occasion = on_pin | on_second_pin | on_left_copy | on_cancel | on_close

fn hover_over_board(tab: BrowserTab, button: Str) {
  expect tab.bounding_box(button).overlaps(tab.bounding_box(parts.board))
  tab.hover(button)
}

// What's saved after the clicks, and all that the page says.
fn outcome(tool: Str, occasion: Occasion, clicks: Int) -> (Text?, Text) {
  tab = load(open_blank_tab(browser: "{clicks} clicks"))
  tab.click(tool)
  match occasion {
    :on_pin => {}
    :on_second_pin => click_at(tab, 0.0, 0.0)
    :on_left_copy => {
      tab.click("Show me a mirror")
      tab.type("Move the copy", "50")
      tab.focus(parts.board)
    }
    :on_cancel => tab.click("I've found them all")
    :on_close => {
      tab.resize(390, 844)
      tab.click("Notebook")
    }
  }

  settle()
  match occasion {
    :on_cancel => hover_over_board(tab, "Cancel")
    :on_close => hover_over_board(tab, "Close")
    :on_pin | :on_second_pin | :on_left_copy => point_at(tab, 1.0, 0.0)
  }

  for _ in 0..clicks {
    tab.pointer_down()
    tab.pointer_up()
    wait(150ms)
  }

  settle()
  (saved_text(tab), tab.screen())
}

test "a double click does just what one click does, with any tool" {
  set_time_limit(120s)
  tool = each("Mirror", "Glide", "Repeat", "Quarter turn")
  occasion = Occasion.all[each(0..Occasion.all.size)]
  expect outcome(tool, occasion, 2) == outcome(tool, occasion, 1)
}

test "a double tap counts once, though the finger comes down a little way off" {
  set_time_limit(120s)
  tab = open_page()
  tab.click("Quarter turn")
  for x in [0.0, 0.08] {
    touch(tab, x, 0.0)
    tab.finger_up()
    wait(200ms)
  }

  expect verdict(tab)[0] == "Quarter turn +10"
}

test "a drag counts, however soon it follows a press in the same place" {
  set_time_limit(120s)
  tab = open_page()
  drag(tab, (0.0, 0.0), (1.0, 0.0))
  drag(tab, (1.0, 0.0), (2.0, 1.0))
  tab.click("Repeat")
  drag(tab, (0.0, 0.0), (1.0, 1.0))
  drag(tab, (1.0, 1.0), (2.0, 0.0))
  expect points(tab) == "30 points"
}

test "a pin that's chosen again after a pause is let go" {
  set_time_limit(120s)
  tab = open_page()
  click_at(tab, 0.0, 0.0)
  wait(600ms)
  expect tab.has_text(parts.instruction, "choose the same pin to let go")
  click_at(tab, 0.0, 0.0)
  expect tab.has_text(parts.instruction, "Drag from a pin")
}

test "a double click on a dialog's button doesn't mark the board behind it" {
  set_time_limit(120s)
  tab = open_page()
  tab.click("Third turn")
  tab.click("I've found them all")
  tab.double_click("Cancel")
  expect points(tab) == "0 points" and tab.texts(parts.attempts) == []
}

test "a double click doesn't skip the review, or the next pattern" {
  set_time_limit(120s)
  tab = open_at(first_plan_before_glides, marks: [middle_mirror])
  tab.double_click("I've found them all")
  expect tab.is_visible("You found 1 of 11")
  tab.double_click("Next pattern")
  expect tab.is_visible("I've found them all") and not tab.is_visible("Finish without a mark?")
}
