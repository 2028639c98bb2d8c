// What the reader sees of a sign, which is the cells of a coarse grid that have ink in them.
// Nothing is left of where the sign stood, how large it was, or which way the pen went.
import ./point { Point }
import ./stroke { Bounds, Stroke }

const last_cell = 24

// Two shapes are 50% alike if this is the mean of the squared gaps between their cells.
const half_alike = 12

data Cell { column: Int, row: Int }
Cell is Ordered

// The cells are sorted, and none is repeated.
pub type Shape { cells: List<Cell> }

pub fn Shape.of(stroke: Stroke) -> Shape {
  bounds = stroke.bounds()
  stops = stroke.points.map(point => cell_under(point, bounds))
  var cells: List<Cell> = [stops[0]]
  for i in 1..stops.size {
    // A side is always traced from the same end, so the pen's direction can't affect the rounding.
    cells.append(cells_between(min(stops[i - 1], stops[i]), max(stops[i - 1], stops[i])))
  }

  cells.sort()
  cells.dedup()
  Shape { cells }
}

// The sign is centered on the grid and enlarged to fill it, without being stretched.
fn cell_under(point: Point, bounds: Bounds) -> Cell {
  span = max(1, max(bounds.width, bounds.height))
  Cell {
    column: rounded((2 * (point.x - bounds.left) + span - bounds.width) * last_cell, 2 * span),
    row: rounded((2 * (point.y - bounds.top) + span - bounds.height) * last_cell, 2 * span),
  }
}

fn cells_between(from: Cell, to: Cell) -> List<Cell> {
  (across, down) = (to.column - from.column, to.row - from.row)
  steps = max(1, max(across.abs(), down.abs()))
  List.filled_by(steps + 1, step => Cell {
    column: from.column + rounded(across * step, steps),
    row: from.row + rounded(down * step, steps),
  })
}

fn rounded(numerator: Int, denominator: Int) -> Int {
  (2 * numerator + denominator).floor_div(2 * denominator)
}

// How alike two shapes are, as a whole percentage. It's 100 only if they have the same cells.
// Gaps are measured from each to the other, so ink that's missing counts as much as extra ink.
pub fn likeness(a: Shape, b: Shape) -> Int {
  // Both terms are multiplied by twice both sizes, which keeps the means in whole numbers.
  gaps = squared_gaps(a, b) * b.cells.size + squared_gaps(b, a) * a.cells.size
  half = half_alike * 2 * a.cells.size * b.cells.size
  100 * half / (half + gaps)
}

// The sum, for the cells of one shape, of the squared gap to the nearest cell of the other.
fn squared_gaps(from: Shape, to: Shape) -> Int {
  from.cells.sum(cell => {
    var nearest = 2 * last_cell * last_cell
    for other in to.cells {
      (across, down) = (other.column - cell.column, other.row - cell.row)
      nearest = min(nearest, across * across + down * down)
    }

    nearest
  })
}
