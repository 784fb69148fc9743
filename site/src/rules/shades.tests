import colors
import json

fn names(palette: Palette) -> Text { Glaze.all.map(glaze => palette.shade(glaze).name).join(" ") }

test "a free shade replaces one glaze, and one that's in use makes two trade" {
  var palette = Palette()
  expect names(palette) == "ivory saffron turquoise terracotta emerald cobalt charcoal"
  palette.choose(:turquoise, :rose)
  palette.choose(:cobalt, :turquoise)
  expect names(palette) == "ivory saffron rose terracotta emerald turquoise charcoal"
  palette.choose(:ivory, :rose)
  expect names(palette) == "rose saffron ivory terracotta emerald turquoise charcoal"
  palette.choose(:ivory, :rose)
  expect names(palette) == "rose saffron ivory terracotta emerald turquoise charcoal"
}

test "any choices are read back as they were saved" (choices: List<(Glaze, Shade)>) {
  var palette = Palette()
  for (glaze, shade) in choices { palette.choose(glaze, shade) }
  expect names(json.decode<Palette>(json.encode(palette))) == names(palette)
}

test "saved text can't give two glazes one shade" {
  expect json.try_decode<Palette>(`{"chosen":[["emerald","plum"]]}`)?.shade(:emerald) == :plum
  expect json.try_decode<Palette>(`{"chosen":[["emerald","cobalt"]]}`) is none
  expect json.try_decode<Palette>(`{"chosen":[["emerald","plum"],["ivory","plum"]]}`) is none
}

// A shade's place in CIELAB, where the distance between two is about how unlike they look.
fn in_lab(shade: Shade) -> [F64; 3] {
  color = colors.parse(shade.color) else panic("each shade has a color")
  light = [color.red(), color.green(), color.blue()].map(
    channel => colors.srgb_to_linear(F64(channel) / 255.0)
  )
  x = ((0.4124 * light[0] + 0.3576 * light[1] + 0.1805 * light[2]) / 0.9505).cbrt()
  y = (0.2126 * light[0] + 0.7152 * light[1] + 0.0722 * light[2]).cbrt()
  z = ((0.0193 * light[0] + 0.1192 * light[1] + 0.9505 * light[2]) / 1.089).cbrt()
  [116.0 * y - 16.0, 500.0 * (x - y), 200.0 * (y - z)]
}

fn distance(one: Shade, other: Shade) -> F64 {
  (a, b) = (in_lab(one), in_lab(other))
  (a[0] - b[0]).hypot(a[1] - b[1]).hypot(a[2] - b[2])
}

test "no two shades on the shelf are closer than turquoise and emerald" {
  (one, other) = (Shade.all[each(0..12)], Shade.all[each(0..12)])
  expect one == other or distance(one, other) >= distance(:turquoise, :emerald)
}
