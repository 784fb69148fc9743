// The shades that glazes are shown in. Patterns, and all that judges them, know only the glazes.
import json { Json }
import ./piece { Glaze }

// The usual seven run from light to dark, and no two of those are alike in lightness. No new shade
// is as close to another as turquoise is to emerald, which is why honey is a dark one.
pub table Shade | color: Literal {
  ivory         | "#f7efdc"
  saffron       | "#e9b13c"
  turquoise     | "#3fa9ad"
  terracotta    | "#bb5234"
  emerald       | "#17694c"
  cobalt        | "#1b3d8a"
  charcoal      | "#201e26"
  rose          | "#e89aae"
  sky           | "#9fcbfa"
  plum          | "#7a2a62"
  pistachio     | "#aed07e"
  honey         | "#90660e"
}

pub Shade is Json

pub table usual_shade(glaze: Glaze) -> Shade {
  :ivory      => :ivory
  :saffron    => :saffron
  :turquoise  => :turquoise
  :terracotta => :terracotta
  :emerald    => :emerald
  :cobalt     => :cobalt
  :charcoal   => :charcoal
}

// The shade that each glaze is shown in.
pub type Palette { chosen: Map<Glaze, Shade> = Map() }
  // No two glazes share a shade, or a false mark could look right.
  claim are_all_different(@chosen)

pub Palette is Json

pub fn Palette.new() -> Palette {
  claim every glaze: Glaze { result.shade(glaze).name == glaze.name }

  Palette {}
}

pub fn Palette.shade(self, glaze: Glaze) -> Shade { shade_in(@chosen, glaze) }

fn shade_in(chosen: Map<Glaze, Shade>, glaze: Glaze) -> Shade {
  chosen.get(glaze) else usual_shade(glaze)
}

// This is a plain function so that it can be run on saved text as that's read.
fn are_all_different(chosen: Map<Glaze, Shade>) -> Bool {
  Glaze.all.all(one => {
    Glaze.all.all(other => one == other or shade_in(chosen, one) != shade_in(chosen, other))
  })
}

pub fn Palette.glaze_in(self, shade: Shade) -> Glaze? {
  claim every glaze: Glaze { (result == glaze) == (@shade(glaze) == shade) }

  Glaze.all.first_where(glaze => @shade(glaze) == shade)
}

// If another glaze is shown in that shade, the two trade.
pub fn Palette.choose(edit self, glaze: Glaze, shade: Shade) {
  claim @shade(glaze) == shade
  claim every other: Glaze {
    other == glaze
      or @shade(other)
        == (old self).shade(if (old self).shade(other) == shade { glaze } else { other })
  }

  given_up = @shade(glaze)
  if @glaze_in(shade) is some(other) { @chosen[other] = given_up }
  @chosen[glaze] = shade
}

// This lists all seven, since a slot doesn't save its default over text that it couldn't read.
pub fn Palette.restore_usual(edit self) {
  claim every glaze: Glaze { @shade(glaze).name == glaze.name }

  @chosen = Map.of(Glaze.all, glaze => (glaze, usual_shade(glaze)))
}

// Whatever she has chosen, two pieces look alike, and are called alike, just when they're of one
// glaze.
pub proof fn glazes_stay_apart(palette: Palette, one: Glaze, other: Glaze) {
  claim (palette.shade(one).color == palette.shade(other).color) == (one == other)
  claim (palette.shade(one).name == palette.shade(other).name) == (one == other)
}
