// Showing patterns in the shades that she has chosen.
import json
import test_tabs { BrowserTab, css }
import ./hands { open_at, verdict }
import ./making/puzzle { Plan }
import ./rules/piece { Glaze }
import ./rules/shades { Palette, Shade }
import ./rules/skill { Weakness }

with test_tabs

// The shades that one layer is painted in, in the order of its paths.
fn fills(tab: BrowserTab, layer: Str) -> List<Text> {
  paths = List.filled_by(tab.count(css("{layer} path")), i => {
    tab.attribute(css("{layer} path:nth-of-type({i + 1})"), "fill")
  })

  paths
    .filter(fill => fill is not none)
    .map(fill => Text(Shade.all.first_where(shade => fill == shade.color)?.name else "unknown"))
}

fn open_near_miss(seed: u32) -> BrowserTab {
  open_at(Plan(:near_miss(Weakness { skill: :upright_mirror, slip: :imagined }), seed))
}

test "with all seven glazes changed, each thing that's drawn or named changes with its glaze" {
  set_time_limit(120s)

  // The first hangs on a color, and the second on an inlay.
  seed = each(u32(2), u32(5))
  tab = open_near_miss(seed)
  for label in ["I've found them all", "Finish", "Test it here"] { tab.click(label) }
  expect verdict(tab)[0] == "Not an upright mirror"
  layers = [".wall", ".tracing", ".clashes"]
  before = layers.map(layer => fills(tab, layer))
  expect before.all(names => names.size >= 2)

  // Each glaze moves three places along the shelf.
  var palette = Palette(), new_names = Map<Text, Text>()
  for i, glaze in Glaze.all {
    palette.choose(glaze, Shade.all[i + 3])
    new_names[glaze.name] = Shade.all[i + 3].name
  }

  tab.store(:local, "zellige.glazes", json.encode(palette))
  for i, layer in layers {
    expect fills(tab, layer) == before[i].map(name => new_names.get(name) else panic("it's usual"))
  }

  if seed == 2 {
    expect verdict(tab)[1].ends_with("For one, rose lands on cobalt.")
    expect tab.has_text(css(".trick"), "It's cobalt here, and rose in the twin.")
  }
}
