// One cut piece of tile, and what it takes for one to land on another.
import json { Json }
import ./exact { Place, at }
import ./motion { Facing }
import ./point { Point }

// The glazes that patterns are made in. A Palette gives the color and the name that she sees.
pub type Glaze = ivory | saffron | turquoise | terracotta | emerald | cobalt | charcoal
pub Glaze is Json

// A polygon's corners in order, measured from the center of its piece.
pub type Outline = List<Point>

// An inlay is a small detail set into the piece. A plain piece has an empty one.
pub data Piece { outline: Outline, glaze: Glaze, inlay: Outline = [] }

// Whether this piece, given a new facing, has the same shape, color and detail as the other.
pub spec fn Piece.is_like(self, other: Piece, facing: Facing) -> Bool {
  @glaze == other.glaze
    and is_same_shape(@outline, other.outline, facing)
    and is_same_shape(@inlay, other.inlay, facing)
}

// They have as many edges, and each of the first's, given the new facing, is one of the second's.
pub spec fn is_same_shape(outline: [Point], other: [Point], facing: Facing) -> Bool {
  outline.size == other.size and every i in 0..outline.size {
    is_edge(other, at(outline[i]).faced(facing), at(corner_after(outline, i)).faced(facing))
  }
}

// An edge joins a corner to the next, and may be taken in either direction.
pub spec fn is_edge(outline: [Point], from: Place, to: Place) -> Bool {
  any i in 0..outline.size {
    (at(outline[i]) == from and at(corner_after(outline, i)) == to)
      or (at(outline[i]) == to and at(corner_after(outline, i)) == from)
  }
}

pub spec fn corner_after(outline: [Point], i: Int) -> Point {
  require 0 <= i < outline.size

  outline[if i + 1 == outline.size { 0 } else { i + 1 }]
}

pub fn Piece.lands_on(self, other: Piece, facing: Facing) -> Bool {
  claim result == @is_like(other, facing)

  @glaze == other.glaze
    and covers(@outline, other.outline, facing)
    and covers(@inlay, other.inlay, facing)
}

pub fn Piece.faced(self, facing: Facing) -> Piece {
  Piece {
    outline: @outline.map(corner => facing.apply(corner)),
    glaze: @glaze,
    inlay: @inlay.map(corner => facing.apply(corner)),
  }
}

// Whether the first outline, given a new facing, lies edge for edge on the second.
pub fn covers(outline: [Point], other: [Point], facing: Facing) -> Bool {
  claim result == is_same_shape(outline, other, facing)

  if outline.size != other.size { return false }
  for i, corner in outline {
    next = outline[(i + 1) % outline.size]
    if not has_edge(other, facing.apply(corner), facing.apply(next)) { return false }
  }

  true
}

fn has_edge(outline: [Point], from: Point, to: Point) -> Bool {
  claim result == is_edge(outline, at(from), at(to))

  for i, corner in outline {
    if corner != from { continue }
    next = if i + 1 == outline.size { 0 } else { i + 1 }
    previous = if i == 0 { outline.size - 1 } else { i - 1 }
    if outline[next] == to or outline[previous] == to { return true }
  }

  false
}
