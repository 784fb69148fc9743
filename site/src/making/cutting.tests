import ../rules/piece { Outline }
import ../rules/survey { Survey }
import ../rules/symmetries
import ../rules/wallpaper
import ./design { designs }
import ./inlay

fn twice_the_area(outline: Outline) -> Int {
  edges = List.filled_by(outline.size, i => outline[i].cross(outline[(i + 1) % outline.size]))
  edges.sum().abs()
}

test "a blank has every symmetry of its grid, and repeats in exactly one cell" {
  pattern = cut(designs[each(0..designs.size)]).pattern
  grid = pattern.grid
  expect symmetries.all(pattern).size == grid.facings().size * grid.cells().size
  expect wallpaper.classify(Survey(pattern)) == if grid == :square { :p4m } else { :p6m }
}

test "the pieces meet edge to edge, and their areas add up to the block's" {
  pattern = cut(designs[each(0..designs.size)]).pattern
  grid = pattern.grid
  var edges = Map<(Point, Point), Int>()
  for spot, piece in pattern.pieces {
    for i, corner in piece.outline {
      next = piece.outline[(i + 1) % piece.outline.size]
      edges.get_or_insert((grid.wrap(spot.plus(corner)), next.minus(corner)), 0) += 1
      edges.get_or_insert((grid.wrap(spot.plus(next)), corner.minus(next)), 0) += 1
    }
  }

  expect edges.all((_, count) => count == 2)
  expect pattern.pieces.values().sum(piece => twice_the_area(piece.outline))
    == 2 * grid.period() * grid.period()
}

test "each piece is in just one family" {
  blank = cut(designs[each(0..designs.size)])
  spots = blank.families.flat_map(family => family.spots)
  expect spots.size == blank.pattern.pieces.size and Set.of(spots).size == spots.size
}

// The judge matches edges, which could be fooled by an outline that ran along one of its own twice.
test "no piece or inlay passes a corner twice" {
  pattern = cut(designs[each(0..designs.size)]).pattern
  for _, piece in pattern.pieces {
    for outline in [piece.outline] + inlay.choices(piece.outline, pattern.grid) {
      expect Set.of(outline).size == outline.size
    }
  }
}
