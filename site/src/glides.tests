// Marking glides. The first pattern has two, which run between its columns and between its rows.
import test_tabs { BrowserTab, css, wait }
import ./hands { click_at, drag, open_page, paths, point_at, points, settle, verdict }

with test_tabs

fn open_with_glide() -> BrowserTab {
  tab = open_page()
  tab.press("g")
  tab
}

test "she sees the line and the slide as she aims, and again once it's found" {
  set_time_limit(120s)
  tab = open_with_glide()
  click_at(tab, 0.5, 0.0)
  point_at(tab, 0.6, -1.4)
  expect tab.attribute(css(".draft.glide > .line"), "d") == "M100 -1380L100 1380"
  expect tab.attribute(css(".draft .slide .line"), "d")
    == "M100 0L100 -300M116 -272.3L100 -300L84 -272.3"
  click_at(tab, 0.6, 0.9)
  expect points(tab) == "10 points" and paths(tab, "found.glide") == 1
  expect tab.attribute(css(".found .slide .line"), "d")
    == "M100 0L100 200M84 172.3L100 200L116 172.3"
  expect tab.attribute(css(".attempts path"), "transform") == "rotate(90)"
}

test "the slider moves the copy through the flip and the slide, and a misfit is ringed" {
  set_time_limit(120s)
  tab = open_with_glide()
  drag(tab, (0.0, 0.0), (1.0, 0.0))
  wait(300ms)
  expect tab.is_visible("Flipping and sliding the copy…")
  expect verdict(tab)[0] == "Not a glide" and verdict(tab)[1].starts_with("The ringed pieces")
  expect tab.count(css(".clashes .below")) > 0
  for (percent, x, width) in [("0", 0, 1), ("25", 0, 0), ("50", 0, -1), ("75", 100, -1)] {
    tab.type("Move the copy", percent)
    expect tab.attribute(css(".sheet"), "transform")
      == "translate({x} 0) translate(0 0) rotate(0) scale(1 {width}) rotate(0) translate(0 0)"
  }
}

test "the keyboard can mark a glide" {
  tab = open_with_glide()
  for key in ["right", "right", "enter", "down", "down", "enter"] { tab.press(key) }
  expect verdict(tab)[0] == "Glide +10"
}

test "a drag begins a new glide though a pin is held, and can be let go off the board" {
  set_time_limit(120s)
  tab = open_with_glide()
  click_at(tab, -1.0, -1.0)
  wait(1s)
  drag(tab, (1.0, 0.5), (2.9, 0.5))
  expect verdict(tab)[0] == "Glide +10" and tab.texts(css(".attempts li")) == ["Glide +10"]
}
