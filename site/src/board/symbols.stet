// The shapes that stand for marks on the board.
import ../making/vector { Vector, on_wall, polar }
import ../rules/grid { Grid, Turn, axis }
import ../rules/mark { Mark }
import ../rules/point { Point }
import ../rules/survey { Survey }
import ./drawing { coordinates, half_width, polygon }
import ./sketch { pins_on_board }

const badge_radius = 0.095

pub fn path(mark: Mark, grid: Grid) -> Text {
  match mark {
    :mirror(through, slope) => {
      (pin, reach) = (on_wall(through, grid), polar(3.0 * half_width, F64(slope.degrees)))
      line([pin - reach, pin + reach])
    }
    :turn(center, turn) => badge(turn, on_wall(center, grid), badge_radius)
    :repeat(patch) => polygon(patch.corners().map(corner => on_wall(corner, grid)))
  }
}

pub fn line(places: [Vector]) -> Text { "M{places.map(coordinates).join("L")}" }

// These are the usual signs: a lens for a half turn, and else a polygon with a side for each turn.
pub fn badge(turn: Turn, center: Vector, radius: F64) -> Text {
  if turn == :half {
    (tip, bulge) = (polar(radius * 1.1, -90.0), polar(radius * 1.15, 0.0))
    (top, bottom) = (coordinates(center + tip), coordinates(center - tip))
    return "M{top}Q{coordinates(center + bulge)} {bottom}Q{coordinates(center - bulge)} {top}Z"
  }

  polygon(List.filled_by(turn.order, i => center + polar(radius, F64(360 * i / turn.order - 90))))
}

// A dot of no length at each pin, which the stroke gives a size.
pub fn dots(pins: [Point], grid: Grid) -> Text {
  pins.map(pin => "M{coordinates(on_wall(pin, grid))}h0").join("")
}

// The same mirror or turn in all the other repeats on the board.
pub fn echoes(mark: Mark, survey: Survey) -> List<Mark> {
  grid = survey.pattern.grid
  pins = pins_on_board(grid)
  others: List<Mark> = match mark {
    :mirror(through, slope) => {
      along = axis(grid, slope)?.along else return []
      var lines = Map.of(pins, pin => (along.cross(pin), pin))
      lines.swap_remove(along.cross(through))
      lines.values().map(pin => Mark.mirror(pin, slope))
    }
    :turn(center, turn) => pins.filter(pin => pin != center).map(pin => Mark.turn(pin, turn))
    :repeat(_) => []
  }

  others.filter(other => survey.includes(mark, other))
}
