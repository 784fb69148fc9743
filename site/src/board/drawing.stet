// Turns pieces into the paths of a picture, whose middle is the origin of the wall.
import ../making/vector { Vector, on_wall }
import ../rules/grid { Grid }
import ../rules/pattern { Pattern }
import ../rules/piece { Glaze, Outline }
import ../rules/point { Point, point }
import ../rules/shades { Palette }

// A cell's side in the picture's units.
pub const scale = 200.0

// How far the board reaches from its middle, in cells and then in the picture's units.
pub const half_width = 2.3
pub const edge = (half_width * scale).round()

// No piece reaches further than this from its center, in cells.
const piece_reach = 0.6

// All the shapes of one color.
pub data Coat { glaze: Glaze, path: Text }

// The part of the wall that's drawn.
pub data Area { center: Vector = Vector {}, half_width: F64 }

pub const whole_board = Area { half_width }

fn Area.is_near(self, place: Vector) -> Bool {
  gap = place - @center
  max(gap.x.abs(), gap.y.abs()) <= @half_width + piece_reach
}

pub fn coordinates(place: Vector) -> Text {
  "{(place.x * scale).round_to(1)} {(place.y * scale).round_to(1)}"
}

pub fn polygon(corners: [Vector]) -> Text { "M{corners.map(coordinates).join("L")}Z" }

// The places in the area that match this spot of the block.
pub fn repeats(spot: Point, grid: Grid, area: Area) -> List<Point> {
  home = grid.wrap(spot.minus(area.center.rounded(grid))).plus(area.center.rounded(grid))
  var places = List<Point>()
  for y in -3..=2 {
    for x in -3..=2 {
      place = home.plus(point(x, y).times(grid.period()))
      if area.is_near(on_wall(place, grid)) { places.push(place) }
    }
  }

  places
}

fn shapes(outline: Outline, spot: Point, grid: Grid, area: Area) -> Text {
  repeats(spot, grid, area)
    .map(place => polygon(outline.map(corner => on_wall(place.plus(corner), grid))))
    .join("")
}

// The pieces, and then their inlays, in the order that they're painted.
pub fn coats(pattern: Pattern, area: Area) -> List<Coat> {
  var tiles = Map<Glaze, Text>(), inlays = Map<Glaze, Text>()
  for spot, piece in pattern.pieces {
    tiles.get_or_insert(piece.glaze, "").add(shapes(piece.outline, spot, pattern.grid, area))
    if piece.inlay.is_empty() { continue }
    inlays.get_or_insert(inlay_glaze(piece.glaze), "")
      .add(shapes(piece.inlay, spot, pattern.grid, area))
  }

  tiles.map((glaze, path) => Coat { glaze, path })
    + inlays.map((glaze, path) => Coat { glaze, path })
}

// An inlay's color follows from its piece's, so it never affects which pieces match.
pub table inlay_glaze(piece: Glaze) -> Glaze {
  :ivory or :saffron => :cobalt
  else               => :ivory
}

// No choice of shades can hide an inlay by giving it its piece's color.
pub proof fn inlays_show(palette: Palette, piece: Glaze) {
  claim palette.shade(inlay_glaze(piece)).color != palette.shade(piece).color
}

// One outline at one spot, shrunk about its center if `size` is less than 1.
pub fn shape_at(outline: Outline, spot: Point, grid: Grid, size: F64 = 1.0) -> Text {
  if outline.is_empty() { return "" }
  polygon(outline.map(corner => on_wall(spot, grid) + on_wall(corner, grid) * size))
}
