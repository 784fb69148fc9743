// The symmetries to aim for when glazing a pattern, with a few recipes for each family.
import random { Rng }
import ../rules/grid { Grid, Slope, Turn }
import ../rules/mark { Mark }
import ../rules/motion { Motion, slide }
import ../rules/point { Point, cell, origin, point }
import ../rules/wallpaper { Wallpaper }

// How often the glazes repeat: in every cell, in every other column, or along the diagonals, which
// is every second cell of a square grid and every third of a honeycomb.
pub type Spacing = every_cell | columns | diagonals

// Each step is a mark, which is followed by a slide if it's to be a glide.
pub data Step { mark: Mark, then: Point = origin }

pub data Recipe { wallpaper: Wallpaper, grid: Grid, spacing: Spacing, steps: List<Step> }

const edge = point(cell / 2, 0)

fn turn(size: Turn, at: Point = origin) -> Step { Step { mark: :turn(at, size) } }
fn mirror(slope: Slope, at: Point = origin) -> Step { Step { mark: :mirror(at, slope) } }

fn glide(slope: Slope, at: Point, then: Point) -> Step { Step { mark: :mirror(at, slope), then } }

fn square(wallpaper: Wallpaper, spacing: Spacing, take steps: List<Step>) -> Recipe {
  Recipe { wallpaper, grid: :square, spacing, steps }
}

fn honeycomb(wallpaper: Wallpaper, spacing: Spacing, take steps: List<Step>) -> Recipe {
  Recipe { wallpaper, grid: :honeycomb, spacing, steps }
}

pub const recipes: List<Recipe> = [
  square(:p1, :every_cell, []),
  honeycomb(:p1, :every_cell, []),
  square(:p2, :every_cell, [turn(:half)]),
  square(:p2, :diagonals, [turn(:half, at: edge)]),
  honeycomb(:p2, :every_cell, [turn(:half)]),
  square(:pm, :every_cell, [mirror(:upright)]),
  square(:pm, :diagonals, [mirror(:rising)]),
  square(:pg, :columns, [glide(:level, origin, point(cell, 0))]),
  square(:cm, :every_cell, [mirror(:rising)]),
  square(:cm, :diagonals, [mirror(:upright)]),
  honeycomb(:cm, :every_cell, [mirror(:upright)]),
  honeycomb(:cm, :every_cell, [mirror(:level)]),
  square(:pmm, :every_cell, [mirror(:upright), turn(:half)]),
  square(:pmm, :columns, [mirror(:upright), turn(:half)]),
  square(:pmm, :diagonals, [mirror(:rising), turn(:half)]),
  square(:pmg, :columns, [mirror(:upright), turn(:half, at: edge)]),
  square(:pmg, :diagonals, [mirror(:rising), turn(:half, at: edge)]),
  square(:pgg, :diagonals, [glide(:rising, edge, point(-cell / 2, cell / 2)), turn(:half)]),
  square(:cmm, :every_cell, [mirror(:rising), turn(:half)]),
  square(:cmm, :diagonals, [mirror(:upright), turn(:half)]),
  honeycomb(:cmm, :every_cell, [mirror(:upright), turn(:half)]),
  square(:p4, :every_cell, [turn(:quarter)]),
  square(:p4, :diagonals, [turn(:quarter)]),
  square(:p4m, :every_cell, [turn(:quarter), mirror(:upright)]),
  square(:p4m, :diagonals, [turn(:quarter), mirror(:upright)]),
  square(:p4g, :diagonals, [turn(:quarter), mirror(:upright, at: edge)]),
  honeycomb(:p3, :every_cell, [turn(:third)]),
  honeycomb(:p3m1, :every_cell, [turn(:third), mirror(:upright)]),
  honeycomb(:p3m1, :diagonals, [turn(:third), mirror(:level)]),
  honeycomb(:p31m, :every_cell, [turn(:third), mirror(:level)]),
  honeycomb(:p6, :every_cell, [turn(:sixth)]),
  honeycomb(:p6m, :every_cell, [turn(:sixth), mirror(:level)]),
  honeycomb(:p6m, :diagonals, [turn(:sixth), mirror(:level)]),
]

pub table strides(spacing: Spacing) -> List<Point> {
  :every_cell => [point(cell, 0), point(0, cell)]
  :columns    => [point(0, cell)]
  :diagonals  => [point(cell, cell)]
}

// All of the recipe's symmetries, after it's been turned or flipped at random as a whole.
pub fn Recipe.motions(self, edit rng: Rng) -> List<Motion> {
  // A square grid looks the same from the middle of a cell as it does from a corner.
  shift = if @grid == :square and rng.chance(0.3) { point(cell / 2, cell / 2) } else { origin }
  placing = Motion { facing: rng.choice(@grid.facings()) else panic("a grid has facings"), shift }
  steps = @steps.map(step => step.motion(@grid)) + strides(@spacing).map(slide)
  combinations(steps.map(step => placing.inverse().then(step).then(placing)), @grid)
}

fn Step.motion(self, grid: Grid) -> Motion {
  motions = @mark.motions(grid) else panic("a recipe keeps to its grid")
  motions[0].then(slide(@then))
}

// Every motion that can be made from these steps, in any number and order.
pub fn combinations(steps: [Motion], grid: Grid) -> List<Motion> {
  var found: List<Motion> = [Motion {}], done = 0
  while done < found.size {
    for step in steps {
      next = grid.reduce(found[done].then(step))
      if not found.has(next) { found.push(next) }
    }

    done += 1
  }

  found
}
