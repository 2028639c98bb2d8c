// What the reader sees of a sign, which is the cells of a coarse grid that have ink in them.
// Nothing is left of where the sign stood, how large it was, or which way the pen went.
import ./point { Point, sheet_size }
import ./stroke { Bounds, Stroke }

const last_cell = 24

// Two shapes are 50% alike if this is the mean of the squared gaps between their cells.
const half_alike = 12

type GridLine = Int where 0 <= it <= last_cell
data Cell { column: GridLine, row: GridLine }
Cell is Ordered

// The cells are sorted, and none is repeated.
pub type Shape { cells: List<Cell> }
  claim @cells.size >= 1
  claim every j in 0..@cells.size {
    every i in 0..j { @cells[i] < @cells[j] }
  }

pub fn Shape.of(stroke: Stroke) -> Shape { traced(stops_of(stroke)) }

fn stops_of(stroke: Stroke) -> List<Cell> {
  claim result == stroke.points.map(point => cell_under(point, stroke.bounds()))

  bounds = stroke.bounds()
  stroke.points.map(point => cell_under(point, bounds))
}

fn traced(stops: [Cell]) -> Shape {
  require stops.size >= 1
  claim every cell: Cell { result.cells.has(cell) == is_inked(stops, stops.size, cell) }

  var cells: List<Cell> = [stops[0]]
  for i in 1..stops.size {
    invariant every cell: Cell { cells.has(cell) == is_inked(stops, i, cell) }

    cells.append(side(stops[i - 1], stops[i]))
  }

  cells.sort()
  cells.dedup()
  Shape { cells }
}

// A side is always traced from the same end, so the pen's direction can't affect the rounding.
fn side(from: Cell, to: Cell) -> List<Cell> {
  claim never panics
  claim result.has(from) and result.has(to)

  cells_between(min(from, to), max(from, to))
}

// Whether the pen has inked a cell once it has made this many of its stops.
spec fn is_inked(stops: [Cell], count: Int, cell: Cell) -> Bool {
  require 1 <= count <= stops.size

  cell == stops[0] or any i in 1..count { side(stops[i - 1], stops[i]).has(cell) }
}

// The sign is centered on the grid and enlarged to fill it, without being stretched.
fn cell_under(point: Point, bounds: Bounds) -> Cell {
  span = max(1, max(bounds.width, bounds.height))
  Cell {
    column: line_under(point.x - bounds.left, bounds.width, span),
    row: line_under(point.y - bounds.top, bounds.height, span),
  }
}

fn line_under(offset: Int, size: Int, span: Int) -> GridLine {
  require 0 <= offset <= size <= span and 1 <= span <= sheet_size
  claim never panics

  rounded((2 * offset + span - size) * last_cell, 2 * span)
}

fn cells_between(from: Cell, to: Cell) -> List<Cell> {
  claim never panics
  claim result.first() == from and result.last() == to

  (across, down) = (to.column - from.column, to.row - from.row)
  steps = max(1, max(across.abs(), down.abs()))
  proof divides_exactly(across, steps)
  proof divides_exactly(down, steps)
  List.filled_by(steps + 1, step => Cell {
    column: from.column + rounded(across * step, steps),
    row: from.row + rounded(down * step, steps),
  })
}

fn rounded(numerator: Int, denominator: Int) -> Int {
  (2 * numerator + denominator).floor_div(2 * denominator)
}

// How alike two shapes are, as a whole percentage. It's 100 only if they have the same cells.
// Gaps are measured from each to the other, so ink that's missing counts as much as extra ink.
pub fn likeness(a: Shape, b: Shape) -> Int {
  claim 0 <= result <= 100
  claim (result == 100) == (a == b)

  // Both terms are multiplied by twice both sizes, which keeps the means in whole numbers.
  gaps = squared_gaps(a, b) * b.cells.size + squared_gaps(b, a) * a.cells.size
  half = half_alike * 2 * a.cells.size * b.cells.size
  proof if gaps == 0 { same_cells(a, b) }
  100 * half / (half + gaps)
}

// The sum, for the cells of one shape, of the squared gap to the nearest cell of the other.
fn squared_gaps(from: Shape, to: Shape) -> Int {
  claim result >= 0
  claim (result == 0) == every cell in from.cells { to.cells.has(cell) }

  from.cells.sum(cell => {
    var nearest = 2 * last_cell * last_cell
    for other in to.cells {
      (across, down) = (other.column - cell.column, other.row - cell.row)
      nearest = min(nearest, across * across + down * down)
    }

    nearest
  })
}

// The rest of this file is proof.

pub proof fn is_alike_both_ways(a: Shape, b: Shape) { claim likeness(a, b) == likeness(b, a) }

// Strokes that differ only in size and position are both whole multiples of some smallest one.
pub proof fn ignores_size_and_position(
  small: Stroke,
  large: Stroke,
  factor: Int,
  across: Int,
  down: Int,
) {
  require factor >= 1 and large.points.size == small.points.size
  require every i, point in small.points {
    large.points[i].x == point.x * factor + across and large.points[i].y == point.y * factor + down
  }

  claim Shape.of(large) == Shape.of(small)

  (inner, outer) = (small.bounds(), large.bounds())

  // The box around the stroke grows and moves with it, on all four sides.
  prove outer.left == inner.left * factor + across
  prove outer.top == inner.top * factor + down
  prove outer.left + outer.width == (inner.left + inner.width) * factor + across
  prove outer.top + outer.height == (inner.top + inner.height) * factor + down
  prove every i, point in small.points {
    cell_under(large.points[i], outer) == cell_under(point, inner)
  } by {
    same_cell(point, inner, large.points[i], outer, factor)
  }

  prove identical(stops_of(large), stops_of(small))
}

proof fn same_cell(point: Point, inner: Bounds, moved: Point, outer: Bounds, factor: Int) {
  require factor >= 1 and outer.width <= sheet_size and outer.height <= sheet_size
  require 0 <= point.x - inner.left <= inner.width and 0 <= point.y - inner.top <= inner.height
  require outer.width == inner.width * factor and outer.height == inner.height * factor
  require moved.x - outer.left == (point.x - inner.left) * factor
  require moved.y - outer.top == (point.y - inner.top) * factor
  claim cell_under(moved, outer) == cell_under(point, inner)

  span = max(inner.width, inner.height)
  if span > 0 {
    same_line(point.x - inner.left, inner.width, span, factor)
    same_line(point.y - inner.top, inner.height, span, factor)
  }
}

proof fn same_line(offset: Int, size: Int, span: Int, factor: Int) {
  require 0 <= offset <= size <= span and span >= 1 and factor >= 1 and span * factor <= sheet_size
  claim line_under(offset * factor, size * factor, span * factor) == line_under(offset, size, span)

  cancels((2 * offset + span - size) * last_cell, 2 * span, factor)
}

proof fn cancels(numerator: Int, denominator: Int, factor: Int) {
  require denominator > 0 and factor > 0
  claim (2 * numerator * factor + denominator * factor).floor_div(2 * denominator * factor)
    == (2 * numerator + denominator).floor_div(2 * denominator)
}

proof fn divides_exactly(quotient: Int, denominator: Int) {
  require denominator > 0
  claim (2 * (quotient * denominator) + denominator).floor_div(2 * denominator) == quotient
}

pub proof fn ignores_direction(forward: Stroke, backward: Stroke) {
  require backward.points == forward.points.reversed()
  claim Shape.of(backward) == Shape.of(forward)

  prove identical(backward.bounds(), forward.bounds())

  (there, back) = (stops_of(forward), stops_of(backward))
  prove back == there.reversed()
  prove every cell: Cell {
    if is_inked(there, there.size, cell) { is_inked(back, back.size, cell) }
  } by {
    inked_on_the_way_back(there, back, cell)
  }

  prove every cell: Cell {
    if is_inked(back, back.size, cell) { is_inked(there, there.size, cell) }
  } by {
    inked_on_the_way_back(back, there, cell)
  }

  same_cells(traced(back), traced(there))
}

proof fn inked_on_the_way_back(there: [Cell], back: [Cell], cell: Cell) {
  spec size = there.size

  require size >= 1 and back.size == size and every i in 0..size { back[i] == there[size - 1 - i] }
  require is_inked(there, size, cell)

  claim is_inked(back, size, cell)

  prove every i in 1..size {
    identical(side(there[i - 1], there[i]), side(back[size - i - 1], back[size - i]))
  }
}

proof fn same_cells(a: Shape, b: Shape) {
  require (every cell in a.cells { b.cells.has(cell) })
    and every cell in b.cells { a.cells.has(cell) }
  claim a == b
}
