// Marking glides. The first pattern has two, which run between its columns and between its rows.
import test_tabs { BrowserTab, css, wait }
import ./helpers/eyes { notebook_row, paths, points, saved_text, verdict }
import ./helpers/hands { click_at, click_each, drag, finish_unmarked, point_at, press_each }
import ./helpers/opening { open_at, open_page }
import ./helpers/parts
import ./making/plan { Plan }
import ./making/vector { polar }
import ./rules/wallpaper { Wallpaper }

with test_tabs

fn open_with_glide() -> BrowserTab {
  tab = open_page()
  tab.press("g")
  tab
}

// Drags out a mark and gives its card, and then lifts the copy.
fn card(tab: BrowserTab, from: (F64, F64), to: (F64, F64)) -> List<Text> {
  drag(tab, from, to)
  words = verdict(tab)
  tab.press("escape")
  words
}

fn finish(tab: BrowserTab) -> Text {
  tab.click("I've found them all")
  tab.texts(parts.result).join("")
}

test "she sees the line and the slide as she aims, and again once it's found" {
  set_time_limit(120s)
  tab = open_with_glide()
  click_at(tab, 0.5, 0.0)
  point_at(tab, 0.6, -1.4)
  expect tab.attribute(css(".draft.glide > .line"), "d") == "M100 -1380L100 1380"
  expect tab.attribute(css(".draft .slide .line"), "d")
    == "M100 0L100 -300M116 -272.3L100 -300L84 -272.3"
  click_at(tab, 0.6, 0.9)
  expect points(tab) == "10 points" and paths(tab, "found.glide") == 1
  expect tab.attribute(css(".found .slide .line"), "d")
    == "M100 0L100 200M84 172.3L100 200L116 172.3"
  expect tab.attribute(css(".attempts path"), "transform") == "rotate(90)"
}

test "the slider moves the copy through the flip and the slide, and a misfit is ringed" {
  set_time_limit(120s)
  tab = open_with_glide()
  drag(tab, (0.0, 0.0), (1.0, 0.0))
  wait(300ms)
  expect tab.is_visible("Flipping and sliding the copy…")
  expect verdict(tab)[0] == "Not a glide" and verdict(tab)[1].starts_with("The ringed pieces")
  expect tab.count(css(".clashes .below")) > 0
  for (percent, x, width) in [("0", 0, 1), ("25", 0, 0), ("50", 0, -1), ("75", 100, -1)] {
    tab.type("Move the copy", percent)
    expect tab.attribute(parts.sheet, "transform")
      == "translate({x} 0) translate(0 0) rotate(0) scale(1 {width}) rotate(0) translate(0 0)"
  }
}

test "the keyboard can mark a glide" {
  tab = open_with_glide()
  press_each(tab, ["right", "right", "enter", "down", "down", "enter"])
  expect verdict(tab)[0] == "Glide +10"
}

test "a drag begins a new glide though a pin is held, and can be let go off the board" {
  set_time_limit(120s)
  tab = open_with_glide()
  click_at(tab, -1.0, -1.0)
  wait(1s)
  drag(tab, (1.0, 0.5), (2.9, 0.5))
  expect verdict(tab)[0] == "Glide +10" and tab.texts(parts.attempts) == ["Glide +10"]
}

test "a glide earns 10 once, whichever repeat, direction or longer slide comes after" {
  set_time_limit(120s)
  tab = open_with_glide()
  expect card(tab, (0.5, 0.0), (0.5, 1.0))[0] == "Glide +10"
  expect card(tab, (-0.5, 1.0), (-0.5, 0.0))[0] == "Right, but nothing new"
  expect card(tab, (0.5, -1.5), (0.5, 1.5))[0] == "Right, but nothing new"
  tab.click("What's left?")
  expect tab.is_visible("Still to find: 6 mirrors, 1 glide, 4 turns and the smallest repeat.")
  expect finish(tab) == "You found 1 of 13" and points(tab) == "10 of 130 points"
  for label in ["Notebook", "Sample book"] { tab.click(label) }
  expect tab.is_visible("p4m 7%")
}

test "a longer glide earns 5, and is missed until the shortest earns the rest" {
  set_time_limit(120s)
  goes_on = each(false, true)
  tab = open_with_glide()
  expect card(tab, (-1.5, 0.5), (1.5, 0.5))[0] == "It glides, but isn't the shortest +5"
  if goes_on {
    expect card(tab, (0.0, -0.5), (1.0, -0.5))[0] == "Glide +5"
    expect finish(tab) == "You found 1 of 13" and points(tab) == "10 of 130 points"
  } else {
    expect finish(tab) == "You found 0 of 13" and points(tab) == "5 of 130 points"
    tab.click("Notebook")
    expect notebook_row(tab, :glide) == ["Glide", "0", "2", "0", "Missing it"]
  }
}

test "a glide along a mirror is right, but earns nothing and doesn't find the mirror" {
  set_time_limit(120s)
  tab = open_with_glide()
  for _ in 0..2 {
    words = card(tab, (0.0, -1.0), (0.0, 1.0))
    expect words[0] == "Right, but it needs no slide"
    expect words[1].starts_with("This line needs no slide")
  }

  expect points(tab) == "0 points" and paths(tab, "found") == 0
  tab.click("Mirror")
  expect card(tab, (0.0, 0.0), (0.0, 1.0))[0] == "Upright mirror +10"
  tab.click("Glide")
  expect card(tab, (0.0, 0.0), (0.0, 1.0))[0] == "Not a glide"
  expect finish(tab) == "You found 1 of 13, and imagined 1"
}

test "false glides count by line and length, and a mirror on a glide's line is false too" {
  set_time_limit(120s)
  tab = open_with_glide()
  expect card(tab, (0.5, 0.0), (0.5, 0.5))[0] == "Not a glide"
  expect card(tab, (-0.5, 1.0), (-0.5, 0.5))[0] == "Not a glide"
  expect card(tab, (0.5, -1.0), (0.5, 1.0))[0] == "Not a glide"
  tab.click("Mirror")
  words = card(tab, (0.5, 0.0), (0.5, 1.0))
  expect words[0] == "Not an upright mirror" and words[1].contains("the Glide tool")
  expect finish(tab) == "You found 0 of 13, and imagined 3"
  tab.click("Notebook")
  expect notebook_row(tab, :glide) == ["Glide", "0", "2", "2", "Unsure"]
  expect notebook_row(tab, :upright_mirror) == ["Upright mirror", "0", "1", "1", "Unsure"]
}

test "an aim between the grid's directions makes no glide, and nor does one with no slide" {
  set_time_limit(120s)
  tab = open_with_glide()
  to = polar(1.5, -22.5)
  expect card(tab, (0.0, 0.0), (to.x, to.y))[0] == "No glide runs that way"
  drag(tab, (0.5, 0.0), (0.5, 0.2))
  expect points(tab) == "0 points" and saved_text(tab) is none
  expect tab.has_text(parts.instruction, "Drag from a pin")
}

test "a pg pattern has two glides and its repeat to find" {
  set_time_limit(120s)
  tab = open_at(Plan.newest(:fresh(:pg), 1))
  expect tab.is_visible("Compass roses")
  tab.click("Glide")
  for y in [0.0, 0.5] { expect card(tab, (0.0, y), (1.0, y))[0] == "Glide +10" }
  tab.click("Repeat")
  click_each(tab, [(0.0, 0.0), (2.0, 0.0), (2.0, 1.0)])
  expect finish(tab) == "A flawless eye" and points(tab) == "30 of 30 points"
}

test "a honeycomb glides by half of its steps" {
  set_time_limit(120s)
  tab = open_at(Plan.newest(:fresh(:p6m), 2))
  expect tab.is_visible("Six-point stars")
  tab.click("Glide")
  expect card(tab, (0.25, 0.433), (0.75, 0.433))[0] == "Glide +10"
  expect card(tab, (0.25, -0.433), (0.25, 0.433))[0] == "Glide +10"
  expect card(tab, (0.25, 0.433), (1.25, 0.433))[0] == "Not a glide"
  expect finish(tab) == "You found 2 of 19, and imagined 1"
}

test "glides add to the totals of the families that have them" {
  (family, total) = each((Wallpaper.p4g, 13), (Wallpaper.pgg, 9), (Wallpaper.pmm, 9))
  tab = open_at(Plan.newest(:fresh(family), 1))
  finish_unmarked(tab)
  expect tab.is_visible("You found 0 of {total}")
}

test "the brief and the help tell her of glides" {
  tab = open_page()
  expect tab.has_text(css(".brief"), "every mirror line, every glide, every center")
  tab.click("How it works")
  expect tab.texts(css(".kinds h3")) == ["Mirrors", "Glides", "Turns", "The repeat"]
  expect tab.has_text(css(".keys"), "Glide") and not tab.has_text(css(".kinds"), "next pattern")
}
