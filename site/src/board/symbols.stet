// The shapes that stand for marks on the board.
import ../making/vector { Vector, on_wall, polar }
import ../rules/grid { Grid, Turn, axis }
import ../rules/mark { Mark }
import ../rules/pattern { Pattern }
import ../rules/point { Point }
import ../rules/survey { Survey }
import ./drawing { coordinates, half_width, polygon, repeats, whole_board }
import ./sketch { pins_on_board }

pub fn path(mark: Mark, grid: Grid, badge_radius: F64) -> Text {
  match mark {
    :mirror(through, slope) | :glide(through, slope, _) => {
      (pin, length) = (on_wall(through, grid), polar(3.0 * half_width, F64(slope.degrees)))
      line([pin - length, pin + length])
    }
    :turn(center, turn) => badge(turn, on_wall(center, grid), badge_radius)
    :repeat(patch) => polygon(patch.corners().map(corner => on_wall(corner, grid)))
  }
}

// The arrow from a glide's pin to the end of its slide.
pub fn slide_arrow(mark: Mark, grid: Grid) -> Text {
  :glide(through, _, _) = mark else return ""
  (tail, slide) = (on_wall(through, grid), on_wall(mark.slide_along(grid), grid))
  tip = tail + slide
  barb = polar(0.16, slide.degrees() + 180.0)
  line([tail, tip]) + line([tip + barb.turned(-30.0), tip, tip + barb.turned(30.0)])
}

pub fn line(places: [Vector]) -> Text { "M{places.map(coordinates).join("L")}" }

// These are the usual signs: a lens for a half turn, and else a polygon with a side for each turn.
pub fn badge(turn: Turn, center: Vector, radius: F64) -> Text {
  if turn == :half {
    (tip, bulge) = (polar(radius * 1.1, -90.0), polar(radius * 1.15, 0.0))
    (top, bottom) = (coordinates(center + tip), coordinates(center - tip))
    return "M{top}Q{coordinates(center + bulge)} {bottom}Q{coordinates(center - bulge)} {top}Z"
  }

  polygon(List.filled_by(turn.order, i => center + polar(radius, F64(360 * i / turn.order - 90))))
}

// A dot of no length at each pin, which the stroke gives a size.
pub fn dots(pins: [Point], grid: Grid) -> Text {
  pins.map(pin => "M{coordinates(on_wall(pin, grid))}h0").join("")
}

// A circle round the piece at each of these spots, in every repeat on the board.
pub fn circles(pattern: Pattern, spots: [Point]) -> Text {
  grid = pattern.grid
  places = spots.flat_map(spot => repeats(spot, grid, whole_board))
  places.map(place => circle(on_wall(place, grid), reach(pattern, place) + 0.03)).join("")
}

fn reach(pattern: Pattern, spot: Point) -> F64 {
  corners = pattern.piece_at(spot)?.outline else []
  corners.map(corner => on_wall(corner, pattern.grid).length()).max() else 0.0
}

fn circle(center: Vector, radius: F64) -> Text {
  (left, right) =
    (coordinates(center - Vector { x: radius }), coordinates(center + Vector { x: radius }))
  radii = coordinates(Vector { x: radius, y: radius })
  "M{left}A{radii} 0 0 0 {right}A{radii} 0 0 0 {left}Z"
}

// The same mirror, glide or turn in all the other repeats on the board.
pub fn echoes(mark: Mark, survey: Survey) -> List<Mark> {
  grid = survey.pattern.grid
  pins = pins_on_board(grid)
  others: List<Mark> = match mark {
    :mirror(through, slope) | :glide(through, slope, _) => {
      along = axis(grid, slope)?.along else return []
      var lines = Map.of(pins, pin => (along.cross(pin), pin))
      lines.swap_remove(along.cross(through))
      lines.values().map(pin => mark.shifted(pin.minus(through)))
    }
    :turn(center, turn) => pins.filter(pin => pin != center).map(pin => Mark.turn(pin, turn))
    :repeat(_) => []
  }

  others.filter(other => survey.includes(mark, other))
}
