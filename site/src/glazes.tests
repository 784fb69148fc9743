// Showing patterns in the shades that she has chosen.
import json
import test_tabs { BrowserTab, css }
import ./helpers/eyes {
  listed_glazes, outlines, paths, points, saved_text, settle, shapes, verdict,
}
import ./helpers/hands { choose, drag, finish_unmarked, press_each, start_over }
import ./helpers/opening {
  first_plan, middle_mirror, open_at, open_near_miss, open_page, open_with,
}
import ./helpers/parts
import ./making/puzzle
import ./rules/piece { Glaze }
import ./rules/shades { Palette, Shade }
import ./rules/skill

with test_tabs

// The shades that one layer is painted in, in the order of its paths.
fn fills(tab: BrowserTab, layer: Str) -> List<Text> {
  paths = List.filled_by(tab.count(css("{layer} > path")), i => {
    tab.attribute(css("{layer} > path:nth-of-type({i + 1})"), "fill")
  })

  paths
    .filter(fill => fill is not none)
    .map(fill => Text(Shade.all.first_where(shade => fill == shade.color)?.name else "unknown"))
}

fn replace_glaze(tab: BrowserTab, shown: Shade, shade: Shade) {
  tab.click("Glazes")
  choose(tab, shown, shade)
  tab.click("Close")
}

const usual = "ivory saffron turquoise terracotta emerald cobalt charcoal"

data Picture { outlines: List<Text>, fills: List<Text> }

fn picture(tab: BrowserTab) -> Picture {
  Picture { outlines: outlines(tab, ".wall .tiles"), fills: fills(tab, ".wall .tiles") }
}

// The same picture, with all that's in one shade in another, and the other way round.
fn traded(before: Picture, one: Shade, other: Shade) -> Picture {
  expect before.fills.has(one.name)
  after = before.fills.map(name => {
    if name == one.name { other.name } else if name == other.name { one.name } else { name }
  })

  Picture { ..before, fills: after.map(name => Text(name)) }
}

test "with all seven glazes changed, each thing that's drawn or named changes with its glaze" {
  set_time_limit(120s)

  // The first hangs on a color, and the second on an inlay.
  seed = each(u32(2), u32(5))
  tab = open_near_miss(:upright_mirror, :imagined, seed)
  finish_unmarked(tab)
  tab.click("Test it here")
  expect verdict(tab)[0] == "Not an upright mirror"
  layers = [".wall .tiles", ".tracing .tiles", ".clashes"]
  before = layers.map(layer => fills(tab, layer))
  expect before.all(names => names.size >= 2)

  // Each glaze moves three places along the shelf.
  var palette = Palette(), new_names = Map<Text, Text>()
  for i, glaze in Glaze.all {
    palette.choose(glaze, Shade.all[i + 3])
    new_names[glaze.name] = Shade.all[i + 3].name
  }

  tab.store(:local, "zellige.glazes", json.encode(palette))
  for i, layer in layers {
    expect fills(tab, layer) == before[i].map(name => new_names.get(name) else panic("it's usual"))
  }

  if seed == 2 {
    expect verdict(tab)[1].ends_with("For one, rose lands on cobalt.")
    expect tab.has_text(parts.trick_card, "It's cobalt here, and rose in the twin.")
  }
}

test "Glazes lists the seven as they're shown now, and a shelf of twelve" {
  tab = open_page()
  tab.click("Glazes")
  expect listed_glazes(tab) == usual
  expect tab.texts(css(".shelf button")).join(" ") == "{usual} rose sky plum pistachio honey"
  choose(tab, :turquoise, :sky)
  expect listed_glazes(tab) == usual.replace("turquoise", "sky")
  expect tab.texts(css(".shade[aria-pressed=true]")) == ["sky", "sky"]
  expect tab.is_visible("Replace sky (usually turquoise) with")
  expect tab.texts(css(".shade:has(.taken)")).join(" ") == usual.replace("turquoise ", "")
  for shade in Shade.all {
    expect tab.texts(css(".shade:has(rect[fill='{shade.color}'])")).all(name => name == shade.name)
    expect tab.count(css(".shelf rect[fill='{shade.color}']")) == 1
  }
}

test "she can choose a glaze by keyboard, and that leaves her mark as it was" {
  set_time_limit(120s)
  tab = open_at(first_plan, marks: [middle_mirror])
  saved = saved_text(tab)
  tab.resize(390, 664)
  expect points(tab) == "10 points" and tab.count(css(".alert")) == 0
  stars = shapes(tab, ".wall", :saffron)

  keys = each("tab tab tab enter", "c")
  for key in keys.words() { tab.press(key) }
  expect listed_glazes(tab) == usual
  expect tab.count(css(".alert")) == 0

  // The focus begins on ivory. Pistachio is five more glazes and eleven shades on from saffron.
  press_each(tab, ["tab", "space"])
  for _ in 0..16 { tab.press("tab") }
  tab.press("enter")
  expect tab.is_focused(parts.shelf_button(:pistachio))
  tab.press("escape")
  expect tab.count(parts.dialog) == 0 and shapes(tab, ".wall", :pistachio) == stars
  expect points(tab) == "10 points" and paths(tab, "found") == 1
  expect saved_text(tab) == saved
}

test "rose replaces turquoise on the board, the copy and the sample book" {
  set_time_limit(120s)
  tab = open_page()
  before = picture(tab)
  tab.click("Glazes")
  choose(tab, :turquoise, :rose)
  expect picture(tab) == traded(before, :turquoise, :rose)
  tab.click("Close")

  in_rose: List<Text> = ["cobalt", "ivory", "rose", "saffron", "terracotta"]
  drag(tab, (0.0, 0.0), (0.0, 1.0))
  expect points(tab) == "10 points" and fills(tab, ".tracing .tiles").sorted() == in_rose
  tab.click("I've found them all")
  expect tab.is_visible("You found 1 of 13")
  for label in ["Notebook", "Sample book"] { tab.click(label) }
  settle()
  expect tab.is_visible("p4m 7%") and fills(tab, ".samples .tiles") == fills(tab, ".wall .tiles")
  expect fills(tab, ".samples .tiles").sorted() == in_rose
}

test "a card that's on show takes the new name, and the same pieces stay ringed" {
  set_time_limit(120s)
  tab = open_page()
  drag(tab, (0.5, 0.0), (0.5, 1.0))
  expect verdict(tab)[1].contains("cobalt lands on turquoise")
  before = outlines(tab, ".rings")
  tab.click("Glazes")
  choose(tab, :turquoise, :rose)
  expect tab.has_text(parts.verdict_card, "cobalt lands on rose")

  // On the board, Escape would lift the copy, and a press would too.
  match each("button", "key", "board") {
    "button" => tab.click("Close")
    "key" => tab.press("escape")
    else => {
      tab.point_at(parts.dialog, -300.0, 0.0)
      tab.pointer_down()
      tab.pointer_up()
    }
  }

  expect tab.count(parts.dialog) == 0 and verdict(tab)[1].contains("cobalt lands on rose")
  expect outlines(tab, ".rings") == before and not before.is_empty()
  expect tab.count(parts.attempts) == 1 and points(tab) == "0 points"
  tab.click("I've found them all")
  expect tab.is_visible("You found 0 of 13, and imagined 1")
}

test "a shade that she has freed can go to another glaze, and the usual glazes undo both" {
  set_time_limit(120s)
  tab = open_page()
  before = picture(tab)
  replace_glaze(tab, :turquoise, :rose)
  replace_glaze(tab, :cobalt, :turquoise)
  expect picture(tab) == traded(traded(before, :turquoise, :rose), :cobalt, :turquoise)
  drag(tab, (0.5, 0.0), (0.5, 1.0))
  expect verdict(tab)[0] == "Not an upright mirror"
  expect verdict(tab)[1].contains("turquoise lands on rose")
  for label in ["Glazes", "The usual glazes"] { tab.click(label) }
  expect listed_glazes(tab) == usual and picture(tab) == before
  expect verdict(tab)[1].contains("cobalt lands on turquoise")
}

test "a shade that's in use is traded, so a false mirror still looks false" {
  set_time_limit(120s)
  tab = open_page()
  before = picture(tab)
  replace_glaze(tab, :turquoise, :cobalt)
  expect picture(tab) == traded(before, :turquoise, :cobalt)
  drag(tab, (0.5, 0.0), (0.5, 1.0))
  expect verdict(tab)[1].contains("turquoise lands on cobalt")
}

test "a choice outlasts a reload, and holds for a later near miss and its twin" {
  set_time_limit(120s)
  tab = open_page()
  before = picture(tab)
  replace_glaze(tab, :emerald, :plum)
  expect picture(tab) == before
  tab.reload()
  tab.click("Glazes")
  expect listed_glazes(tab) == usual.replace("emerald", "plum")

  later = open_near_miss(:upright_mirror, :imagined, 2)
  finish_unmarked(later)
  later.click("Test it on the twin")
  expect later.is_visible("Compass roses")
  expect later.has_text(parts.trick_card, "It's turquoise here, and plum in the twin.")
  twin = picture(later)
  for label in ["Glazes", "The usual glazes"] { later.click(label) }
  expect twin == traded(picture(later), :emerald, :plum)
  expect later.has_text(parts.trick_card, "It's turquoise here, and emerald in the twin.")
}

test "inlays take the new shade, and no piece changes with them" {
  tab = open_near_miss(:upright_mirror, :imagined, 5)
  expect tab.is_visible("Eight-fold rosettes")
  before = picture(tab)

  // The inlays are painted last.
  expect before.fills.find("cobalt") == before.fills.size - 1
  replace_glaze(tab, :cobalt, :honey)
  expect picture(tab) == traded(before, :cobalt, :honey)
}

test "no choice changes her saved work, and her choices hold for the next pattern" {
  set_time_limit(120s)
  tab = open_page()
  press_each(tab, ["4", "up", "enter", "6", "enter", "enter"])
  for step in ["I've found them all", "Next pattern"] {
    (work, score) = (saved_text(tab), points(tab))
    for label in ["Glazes", "The usual glazes"] { tab.click(label) }
    for shade in Shade.all { tab.click(parts.shelf_button(shade)) }
    tab.click("Close")
    expect saved_text(tab) == work and points(tab) == score and work is not none
    tab.click(step)
  }

  // Ivory went along the shelf, and traded with each of the others on its way.
  tab.click("Glazes")
  expect tab.is_visible("Pattern 2")
  expect listed_glazes(tab) == "honey ivory saffron turquoise terracotta emerald cobalt"
  expect fills(tab, ".wall .tiles").has("honey")
}

test "two tabs that choose one shade don't give it to two glazes" {
  (tab, other) = (open_page(), open_page())
  for each_tab in [tab, other] { each_tab.click("Glazes") }
  choose(other, :emerald, :plum)
  expect listed_glazes(tab) == usual.replace("emerald", "plum")

  // This one's change comes before the first tab has heard of it.
  other.store(:local, "zellige.glazes", `{"chosen":[["cobalt","rose"]]}`, is_heard: false)
  choose(tab, :ivory, :rose)
  expect listed_glazes(tab) == "rose saffron turquoise terracotta emerald ivory charcoal"
  expect listed_glazes(other) == listed_glazes(tab)
}

test "neither starting over nor lost work takes her glazes" {
  tab = open_with("\{not json")
  replace_glaze(tab, :emerald, :plum)
  start_over(tab)
  tab.click("Glazes")
  expect listed_glazes(tab) == usual.replace("emerald", "plum")
}

test "glazes that can't be read give way to the usual ones, and cost her no work" {
  notice = "Your saved glazes couldn't be read, so these are the usual ones."
  tab = open_with(`{"number": 3}`)
  saved = each(`{not json`, `{"chosen":[["ivory","teal"]]}`, `{"chosen":[["ivory","cobalt"]]}`)
  tab.store(:local, "zellige.glazes", saved)
  tab.reload()
  expect tab.is_visible("Pattern 3") and tab.count(parts.loss_notice) == 0
  tab.click("Glazes")
  expect listed_glazes(tab) == usual and tab.is_visible(notice)
  if each(true, false) { choose(tab, :ivory, :sky) } else { tab.click("The usual glazes") }
  expect not tab.is_visible(notice)
}

test "she can choose even if the browser can't save" {
  tab = open_page()
  tab.set_storage_full(true)
  tab.click("Glazes")
  choose(tab, :turquoise, :rose)
  choose(tab, :cobalt, :sky)
  expect listed_glazes(tab) == "ivory saffron rose terracotta emerald sky charcoal"
}
