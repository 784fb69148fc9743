import test_tabs { css, open_blank_tab, wait }
import ./helpers/eyes { outlines, paths, points, settle, shapes, verdict }
import ./helpers/hands { click_at, drag, finish_unmarked, press_each }
import ./helpers/opening { load, open_at, open_near_miss, open_page }
import ./helpers/parts
import ./making/plan { Plan }

with test_tabs

test "the copy flips over a mirror, and the verdict waits for it to land" {
  set_time_limit(120s)
  tab = open_page()
  drag(tab, (1.0, 0.0), (1.0, 1.0))
  wait(300ms)
  expect tab.is_visible("Flipping the copy…") and tab.is_visible("0 points")
  expect tab.count(parts.attempts) == 0
  expect verdict(tab)
    == ["Upright mirror +10", "Every piece lands on one of the same shape and color."]
  expect tab.attribute(parts.sheet, "transform")
    == "translate(200 0) rotate(90) scale(1 -1) rotate(-90) translate(-200 0)"
  expect tab.count(parts.lifted_sheet) == 1 and tab.count(css(".clashes")) == 0
}

test "a copy that doesn't fit stays, with the pieces at fault ringed" {
  set_time_limit(120s)
  tab = open_page()
  tab.click("Quarter turn")
  click_at(tab, 0.5, -0.5)
  expect verdict(tab)
    == ["Not a quarter turn", "The ringed pieces don't match. For one, turquoise lands on cobalt."]
  expect tab.attribute(parts.sheet, "transform") == "rotate(90 100 -100)"
  expect tab.count(css(".clashes")) == 1 and tab.count(parts.lifted_sheet) == 0

  // The first clash is drawn as the words say, with turquoise on cobalt.
  expect tab.attribute(css(".below:nth-of-type(1)"), "fill") == "#1b3d8a"
  expect tab.attribute(css(".above:nth-of-type(2)"), "fill") == "#3fa9ad"
  tab.click("Half turn")
  expect tab.count(css(".clashes")) == 0 and tab.count(parts.lifted_sheet) == 1
}

test "each piece that doesn't match is ringed, by a bright line with a dark edge" {
  tab = open_near_miss(:upright_mirror, :imagined, 2)
  finish_unmarked(tab)
  tab.click("Test it here")
  settle()

  // Each piece is followed by its spot of the copy's glaze.
  pieces = outlines(tab, ".clashes").chunks(2).map(pair => pair[0])
  expect pieces.size == tab.count(css(".below")) and pieces.size > 0
  for stroke in ["edge", "line"] {
    expect tab.attribute(css(".rings .{stroke}"), "d") == pieces.join("")
  }
}

test "the rings go if another tab moves on to a new pattern" {
  tab = open_near_miss(:upright_mirror, :imagined, 2)
  finish_unmarked(tab)
  tab.click("Test it here")
  settle()
  expect tab.count(parts.rings) == 1
  _ = open_at(Plan.newest(:fresh(:p6), 1))
  expect tab.count(parts.rings) == 0 and tab.count(parts.wall_paths) > 0
}

test "a false mirror that's really a glide is called one" {
  set_time_limit(120s)
  tab = open_page()
  drag(tab, (0.5, 0.0), (0.5, 1.0))
  expect verdict(tab)[1].ends_with("That's a glide, which the Glide tool marks.")
}

test "she can move the copy by hand, even while it's moving" {
  set_time_limit(120s)
  tab = open_page()
  tab.click("Half turn")
  click_at(tab, 0.5, 0.5)
  wait(200ms)
  tab.type("Move the copy", "50")
  settle()
  expect tab.attribute(parts.sheet, "transform") == "rotate(90 100 100)"
  expect tab.count(parts.lifted_sheet) == 0 and points(tab) == "10 points"
}

test "the list has each mark once, with what it earned" {
  set_time_limit(120s)
  tab = open_page()
  tab.click("Half turn")
  click_at(tab, 0.0, 0.0)
  expect verdict(tab)[0] == "Right, and there's more here +5"
  tab.click("Quarter turn")
  for (x, y) in [(0.0, 0.0), (-1.0, 1.0), (0.5, 0.5), (0.5, 0.5), (0.0, 0.0)] {
    wait(600ms)
    click_at(tab, x, y)
  }

  expect verdict(tab)[0] == "Right, but nothing new" and points(tab) == "10 points"
  expect tab.texts(parts.attempts)
    == ["Half turn +5", "Quarter turn +5", "Quarter turn +0", "Quarter turn false"]
  expect paths(tab, "found") == 1

  tab.click("Quarter turn false")
  expect verdict(tab)[0] == "Not a quarter turn" and points(tab) == "10 points"
}

test "with reduced motion, the copy lands at once" {
  set_time_limit(120s)
  tab = open_blank_tab()
  tab.set_reduced_motion(true)
  _ = load(tab)
  drag(tab, (0.0, 0.0), (1.0, 1.0))
  expect tab.is_visible("Diagonal mirror +10")
}

test "a press that lifts the copy doesn't make a mark too" {
  set_time_limit(120s)
  tab = open_page()
  tab.click("Third turn")
  click_at(tab, 0.0, 0.0)
  expect verdict(tab)[0] == "Not a third turn"
    and tab.is_visible("Press the board to lift the copy")
  click_at(tab, 1.0, 1.0)
  settle()
  expect tab.count(parts.lifted_sheet) == 1 and tab.count(css(".caption")) == 0
  expect tab.texts(parts.attempts) == ["Third turn false"]
}

test "a newcomer can be shown a mirror, and still has to mark it herself" {
  set_time_limit(120s)
  tab = open_page()
  tab.click("Show me a mirror")
  expect verdict(tab)[0] == "Level mirror" and points(tab) == "0 points"
  drag(tab, (0.0, 0.0), (1.0, 0.0))
  expect verdict(tab)[0] == "Level mirror +10"
}

test "the copy is traced from the tiles round its own pin" {
  set_time_limit(120s)
  tab = open_page()
  tab.click("Half turn")
  click_at(tab, 1.0, 1.0)
  on_wall = shapes(tab, ".wall", :saffron)
  traced = shapes(tab, ".tracing", :saffron)

  // Each has five rows of five stars, and the copy's are one row down and one column across.
  expect on_wall.size == 25 and traced.size == 25
  expect traced.count(star => on_wall.has(star)) == 16
}

test "a false mark is still false when it's made again" {
  tab = open_page()
  press_each(tab, ["3", "up", "enter"])
  first = verdict(tab)
  press_each(tab, ["escape", "enter"])
  expect tab.is_visible("Turning the copy…")
  expect verdict(tab) == first and first[0] == "Not a third turn"
  expect tab.count(css(".verdict.is-wrong")) == 1
}
