// One cut piece of tile, and what it takes for one to land on another.
import ./motion { Facing }
import ./point { Point }

// The colors run from light to dark, and no two are alike in lightness.
pub table Glaze | color: Literal {
  ivory         | "#f7efdc"
  saffron       | "#e9b13c"
  turquoise     | "#3fa9ad"
  terracotta    | "#bb5234"
  emerald       | "#17694c"
  cobalt        | "#1b3d8a"
  charcoal      | "#201e26"
}

// A polygon's corners in order, measured from the center of its piece.
pub type Outline = List<Point>

// An inlay is a small detail set into the piece. A plain piece has an empty one.
pub data Piece { outline: Outline, glaze: Glaze, inlay: Outline = [] }

// Whether this piece, given a new facing, has the same shape, color and detail as the other.
pub fn Piece.lands_on(self, other: Piece, facing: Facing) -> Bool {
  @glaze == other.glaze
    and covers(@outline, other.outline, facing)
    and covers(@inlay, other.inlay, facing)
}

pub fn Piece.faced(self, facing: Facing) -> Piece {
  Piece {
    outline: @outline.map(corner => facing.apply(corner)),
    glaze: @glaze,
    inlay: @inlay.map(corner => facing.apply(corner)),
  }
}

// Whether the first outline, given a new facing, lies edge for edge on the second.
pub fn covers(outline: [Point], other: [Point], facing: Facing) -> Bool {
  if outline.size != other.size { return false }
  for i, corner in outline {
    next = outline[(i + 1) % outline.size]
    if not has_edge(other, facing.apply(corner), facing.apply(next)) { return false }
  }

  true
}

fn has_edge(outline: [Point], from: Point, to: Point) -> Bool {
  at = outline.find(from) else return false
  outline[(at + 1) % outline.size] == to or outline[(at + outline.size - 1) % outline.size] == to
}
