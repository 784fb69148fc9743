// Work that was saved before glides could be marked, or glazes chosen. The text is as that page
// wrote it.
import test_tabs { BrowserTab, css }
import ./helpers/eyes {
  listed_glazes, notebook_row, paths, points, saved_progress, saved_text, shapes, verdict,
}
import ./helpers/hands { choose, drag, press_each, start_over, store_work }
import ./helpers/opening { open_page, open_with }
import ./helpers/parts

with test_tabs

const plan = `{"lesson":{"fresh":"p4m"},"seed":36,"edition":1}`
const marks = `"marks":[{"mirror":[{"x":0,"y":0},"upright"]}]`
const blank = `"notebook":{"tallies":[],"fresh_count":0,"near_misses_in_a_row":0},"samples":[]`
const open_work = `{"plan":` + plan + `,"number":1,` + marks + `,"is_finished":false,` + blank + "}"

fn tools(tab: BrowserTab) -> List<Text> { tab.texts(css(".tools button:not(.turn)")) }

test "open work keeps its points and total, and only the next pattern has glides" {
  editions: List<Text> = [`,"edition":1`, `,"edition":2`, ""]
  tab = open_with(open_work.replace(`,"edition":1`, editions[each(0..3)]))
  expect points(tab) == "10 points" and tools(tab) == ["Mirror", "Repeat"]
  press_each(tab, ["r", "up", "enter"])
  before = tab.screen()
  tab.press("g")
  expect tab.screen() == before and not before.lower_ascii().contains("glide")

  tab.click("I've found them all")
  expect tab.is_visible("You found 1 of 11") and points(tab) == "10 of 110 points"
  expect tab.texts(css(".spread button")) == ["Mirrors", "Turns", "All"]
  saved = saved_progress(tab)
  expect saved.notebook.tally(:glide).missed == 0 and paths(tab, "glide") == 0

  tab.click("Next pattern")
  tab.press("g")
  expect tools(tab) == ["Mirror", "Glide", "Repeat"]
  expect tab.texts(parts.picked_tool) == ["Glide"]
}

test "finished work keeps its result, its notebook and its sample" {
  tally = `{"found":1,"missed":0,"imagined":0,"miss_urgency":0,"false_sighting_urgency":0}`
  notebook = `"notebook":{"tallies":[["upright_mirror",` + tally + `]],"fresh_count":1},`
  samples = `"samples":[["p4m",{"plan":` + plan + `,"percent":9,"is_flawless":false}]]`
  tab = open_with(open_work.replace("false", "true").replace(blank, notebook + samples))
  expect tab.is_visible("You found 1 of 11") and points(tab) == "10 of 110 points"
  tab.click("Notebook")
  expect notebook_row(tab, :upright_mirror) == ["Upright mirror", "1", "0", "0", "Sure"]
  expect notebook_row(tab, :glide) == ["Glide", "0", "0", "0"]
  tab.click("Sample book")
  expect tab.is_visible("p4m 9%")
}

test "it doesn't point her to a tool that she hasn't got, until she starts over" {
  set_time_limit(120s)
  tab = open_with(open_work)
  drag(tab, (0.5, 0.0), (0.5, 1.0))
  expect verdict(tab)[1].ends_with("That's called a glide.")
  tab.click("How it works")
  expect tab.has_text(css(".kinds"), "next pattern") and not tab.has_text(css(".keys"), "Glide")
  tab.click("Close")
  start_over(tab)
  expect tools(tab) == ["Mirror", "Glide", "Repeat"]
}

test "Glide leaves her hand if a tab with the earlier page saves its own pattern" {
  tab = open_page()
  tab.press("g")
  store_work(tab, open_work)
  expect tab.texts(parts.picked_tool) == ["Mirror"]
}

test "work from before Glazes has the usual ones, and keeps its mark as she chooses" {
  saved = open_work.replace(`"edition":1`, `"edition":3`)
  tab = open_with(saved)
  expect points(tab) == "10 points" and tab.count(css(".alert")) == 0
  stars = shapes(tab, ".wall", :saffron)

  tab.click("Glazes")
  expect listed_glazes(tab) == "ivory saffron turquoise terracotta emerald cobalt charcoal"
  expect tab.count(css(".alert")) == 0
  choose(tab, :saffron, :pistachio)
  tab.click("Close")
  expect shapes(tab, ".wall", :pistachio) == stars
  expect points(tab) == "10 points" and paths(tab, "found") == 1 and saved_text(tab) == saved
}
