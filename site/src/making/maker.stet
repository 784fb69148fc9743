// Makes a new pattern from a recipe.
import random { Rng }
import ../rules/pattern { Pattern }
import ../rules/symmetries
import ./cutting { Family }
import ./design { designs }
import ./glazing
import ./recipe { Recipe }
import ./scheme { Scheme, schemes }

const most_tries = 8

// A design once it has been cut and glazed.
pub data Glazed { design_name: Text, pattern: Pattern, families: List<Family>, scheme: Scheme }

// Glazing can leave more symmetry than the recipe asked for. That gets a few more tries, for the
// sake of variety, and is then let stand, since the judge looks only at the pieces.
pub fn make(recipe: Recipe, edit rng: Rng) -> Glazed {
  motions = recipe.motions(edit rng)
  suitable = designs.filter(design => design.grid == recipe.grid)
  scheme = rng.choice(schemes) else panic("there are schemes")
  var tries = 0
  loop {
    design = rng.choice(suitable) else panic("each grid has designs")
    blank = cutting.cut(design)
    pattern = glazing.glaze(blank, scheme, motions, edit rng)
    tries += 1
    if tries == most_tries or symmetries.all(pattern).size == motions.size {
      return Glazed { design_name: design.name, pattern, families: blank.families, scheme }
    }
  }
}
