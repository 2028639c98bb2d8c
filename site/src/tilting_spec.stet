// What it means to tilt a sign, for the claims in tilting.stet and scribes.stet. None of it runs,
// and it mustn't be merged with the code that it checks.
import ./point { Point, sheet_size }
import ./stroke { tidied }
import ./tilting { Turn }

// The place in a turned sign that goes in the middle of the sheet, and how much the sign shrinks.
pub data Placing { x: F64, y: F64, scale: F64 }

// The point is where the turn and the placing take it, to the nearest whole number.
pub spec fn lands_at(from: Point, to: Point, turn: Turn, placing: Placing) -> Bool {
  x = F64(from.x) * turn.cos - F64(from.y) * turn.sin
  y = F64(from.x) * turn.sin + F64(from.y) * turn.cos
  (F64(to.x) - (500.0 + (x - placing.x) * placing.scale)).abs() <= 0.501
    and (F64(to.y) - (500.0 + (y - placing.y) * placing.scale)).abs() <= 0.501
}

// Every point is turned, shrunk and moved alike, so none is squeezed or cut off at the sheet's
// edge. A sign that has shrunk reaches right across the sheet.
pub spec fn is_turned(from: [Point], to: [Point], turn: Turn, placing: Placing) -> Bool {
  0.0 < placing.scale <= 1.0
    and (placing.scale == 1.0 or spans_the_sheet(to))
    and to.size == from.size
    and every i in 0..from.size { lands_at(from[i], to[i], turn, placing) }
}

pub spec fn spans_the_sheet(points: [Point]) -> Bool {
  (points.any(it => it.x == 0) and points.any(it => it.x == sheet_size))
    or (points.any(it => it.y == 0) and points.any(it => it.y == sheet_size))
}

// Rounding may line up a very slight corner, or join two points, and then those are left out.
pub spec fn is_tilted(from: [Point], to: [Point], turn: Turn) -> Bool {
  any placing: Placing {
    any turned: List<Point> {
      is_turned(from, turned, turn, placing) and to == tidied(turned)
    }
  }
}
