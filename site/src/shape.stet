// What the reader sees of a sign, which is the cells of a coarse grid that have ink in them.
// Nothing is left of where the sign stood, how large it was, or the route that the pen took.
import ./offset { Offset, at_any_scale, comes_within, is_within }
import ./parabola_spec { Share }
import ./point { Coordinate, Point, sheet_size }
import ./shape_spec { is_covered, is_same_place, stays_in_the_box }
import ./stroke { Bounds, Stroke }

const last_cell = 24

// Two shapes are 50% alike if this is the mean of the squared gaps between their cells.
const half_alike = 12

type GridLine = Int where 0 <= it <= last_cell
data Cell { column: GridLine, row: GridLine }
Cell is Ordered

// The cells are sorted, and none is repeated.
pub type Shape { cells: List<Cell> }
  claim @cells.size >= 1
  claim every j in 0..@cells.size {
    every i in 0..j { @cells[i] < @cells[j] }
  }

// A cell has ink just if some of the line is within half a cell of its center. No corner is rounded
// first, so it makes no difference how the pen got there, and no side of the sheet is favored.
pub fn Shape.of(stroke: Stroke) -> Shape {
  claim every cell: Cell {
    result.cells.has(cell) == is_inked(stroke.points, stroke.bounds(), cell)
  }

  bounds = stroke.bounds()
  cells = all_cells().filter(cell => is_inked(stroke.points, bounds, cell))
  proof inks_a_cell(stroke)
  Shape { cells }
}

fn all_cells() -> List<Cell> {
  claim every cell: Cell { result.has(cell) }
  claim every j in 0..result.size {
    every i in 0..j { result[i] < result[j] }
  }

  lines = last_cell + 1
  cells = List.filled_by(lines * lines, i => Cell { column: i / lines, row: i % lines })
  prove every cell: Cell { cells[cell.column * lines + cell.row] == cell }
  cells
}

fn is_inked(points: [Point], bounds: Bounds, cell: Cell) -> Bool {
  claim never panics

  points.size.any_below(i => cell.is_crossed_by(points[max(i - 1, 0)], points[i], bounds))
}

fn Cell.is_crossed_by(self, from: Point, to: Point, bounds: Bounds) -> Bool {
  comes_within(@offset_of(from, bounds), @offset_of(to, bounds), span_of(bounds))
}

fn span_of(bounds: Bounds) -> Coordinate { max(1, max(bounds.width, bounds.height)) }

// The sign is centered on the grid and enlarged to fill it, without being stretched. To keep to
// whole numbers, half a cell is as many units as the sign's span.
fn Cell.offset_of(self, point: Point, bounds: Bounds) -> Offset {
  claim never panics

  Offset {
    x: (2 * (point.x - bounds.left) - bounds.width) * last_cell
      - (2 * @column - last_cell) * span_of(bounds),
    y: (2 * (point.y - bounds.top) - bounds.height) * last_cell
      - (2 * @row - last_cell) * span_of(bounds),
  }
}

// How alike two shapes are, as a whole percentage. It's 100 only if they have the same cells.
// Gaps are measured from each to the other, so ink that's missing counts as much as extra ink.
pub fn likeness(a: Shape, b: Shape) -> Int {
  claim 0 <= result <= 100
  claim (result == 100) == (a == b)

  // Both terms are multiplied by twice both sizes, which keeps the means in whole numbers.
  gaps = squared_gaps(a, b) * b.cells.size + squared_gaps(b, a) * a.cells.size
  half = half_alike * 2 * a.cells.size * b.cells.size
  proof if gaps == 0 { same_cells(a, b) }
  100 * half / (half + gaps)
}

// The sum, for the cells of one shape, of the squared gap to the nearest cell of the other.
fn squared_gaps(from: Shape, to: Shape) -> Int {
  claim result >= 0
  claim (result == 0) == every cell in from.cells { to.cells.has(cell) }

  from.cells.sum(cell => {
    var nearest = 2 * last_cell * last_cell
    for other in to.cells {
      (across, down) = (other.column - cell.column, other.row - cell.row)
      nearest = min(nearest, across * across + down * down)
    }

    nearest
  })
}

// The rest of this file is proof.

pub proof fn is_alike_both_ways(a: Shape, b: Shape) { claim likeness(a, b) == likeness(b, a) }

// Strokes that differ only in size and position are both whole multiples of some smallest one.
pub proof fn ignores_size_and_position(
  small: Stroke,
  large: Stroke,
  factor: Int,
  across: Int,
  down: Int,
) {
  require factor >= 1 and large.points.size == small.points.size
  require every i, point in small.points {
    large.points[i].x == point.x * factor + across and large.points[i].y == point.y * factor + down
  }

  claim Shape.of(large) == Shape.of(small)

  (inner, outer) = (small.bounds(), large.bounds())

  // The box around the stroke grows and moves with it, on all four sides.
  prove outer.left == inner.left * factor + across
  prove outer.top == inner.top * factor + down
  prove outer.left + outer.width == (inner.left + inner.width) * factor + across
  prove outer.top + outer.height == (inner.top + inner.height) * factor + down
  prove every cell: Cell {
    every i, point in small.points {
      cell.is_crossed_by(large.points[max(i - 1, 0)], large.points[i], outer)
        == cell.is_crossed_by(small.points[max(i - 1, 0)], point, inner)
    }
  } by {
    before = max(i - 1, 0)
    same_offset(cell, point, inner, large.points[i], outer, factor)
    same_offset(cell, small.points[before], inner, large.points[before], outer, factor)
    if max(inner.width, inner.height) > 0 {
      at_any_scale(
        cell.offset_of(small.points[before], inner),
        cell.offset_of(point, inner),
        span_of(inner),
        cell.offset_of(large.points[before], outer),
        cell.offset_of(large.points[i], outer),
        span_of(outer),
        factor,
      )
    }
  }

  same_cells(Shape.of(large), Shape.of(small))
}

proof fn same_offset(
  cell: Cell,
  point: Point,
  inner: Bounds,
  moved: Point,
  outer: Bounds,
  factor: Int,
) {
  require factor >= 1
  require 0 <= point.x - inner.left <= inner.width and 0 <= point.y - inner.top <= inner.height
  require outer.width == inner.width * factor and outer.height == inner.height * factor
  require moved.x - outer.left == (point.x - inner.left) * factor
  require moved.y - outer.top == (point.y - inner.top) * factor

  // A blot is the one sign that doesn't grow.
  spec growth = if max(inner.width, inner.height) > 0 { factor } else { 1 }
  claim span_of(outer) == span_of(inner) * growth
  claim cell.offset_of(moved, outer).x == cell.offset_of(point, inner).x * growth
  claim cell.offset_of(moved, outer).y == cell.offset_of(point, inner).y * growth
}

// One of the points at the edge of the sign's box lies on a line through the cells' centers.
proof fn inks_a_cell(stroke: Stroke) {
  claim any cell: Cell { is_inked(stroke.points, stroke.bounds(), cell) }

  bounds = stroke.bounds()
  prove every i, point in stroke.points {
    if (point.x == bounds.left and bounds.width >= bounds.height)
        or (point.y == bounds.top and bounds.height >= bounds.width) {
      any cell: Cell { is_inked(stroke.points, bounds, cell) }
    }
  } by {
    span = span_of(bounds)
    cell = Cell {
      column: nearest_line(point.x - bounds.left, bounds.width, span),
      row: nearest_line(point.y - bounds.top, bounds.height, span),
    }

    if (point.x == bounds.left and bounds.width >= bounds.height)
        or (point.y == bounds.top and bounds.height >= bounds.width) {
      prove cell.is_crossed_by(stroke.points[max(i - 1, 0)], point, bounds)
      prove is_inked(stroke.points, bounds, cell)
    }
  }
}

spec fn nearest_line(offset: Int, size: Int, span: Int) -> GridLine {
  require 0 <= offset <= size <= span and 1 <= span <= sheet_size
  claim ((2 * offset - size) * last_cell - (2 * result - last_cell) * span).abs() <= span
  claim (if size == 0 { 2 * result == last_cell })
    and (if offset == 0 and size == span { result == 0 })

  ((2 * offset + span - size) * last_cell + span) / (2 * span)
}

pub proof fn ignores_direction(forward: Stroke, backward: Stroke) {
  require backward.points == forward.points.reversed()
  claim Shape.of(backward) == Shape.of(forward)

  prove identical(backward.bounds(), forward.bounds())

  prove every cell: Cell {
    is_inked(forward.points, forward.bounds(), cell)
      == is_inked(backward.points, forward.bounds(), cell)
  } by {
    inked_on_the_way_back(forward.points, backward.points, forward.bounds(), cell)
    inked_on_the_way_back(backward.points, forward.points, forward.bounds(), cell)
  }

  same_cells(Shape.of(backward), Shape.of(forward))
}

proof fn inked_on_the_way_back(there: [Point], back: [Point], bounds: Bounds, cell: Cell) {
  spec size = there.size

  require size >= 1 and back.size == size and every i in 0..size { back[i] == there[size - 1 - i] }

  claim if is_inked(there, bounds, cell) { is_inked(back, bounds, cell) }
}

// Two strokes that leave the same ink look the same, wherever each began or went back over itself.
pub proof fn ignores_the_route(one: Stroke, other: Stroke) {
  require is_covered(one.points, other.points) and is_covered(other.points, one.points)
  claim Shape.of(one) == Shape.of(other)

  stays_in_the_box(one.points, other.points, other.bounds())
  stays_in_the_box(other.points, one.points, one.bounds())
  prove identical(one.bounds(), other.bounds())
  prove every cell: Cell {
    is_inked(one.points, one.bounds(), cell) == is_inked(other.points, one.bounds(), cell)
  } by {
    // Each stroke inks every cell that the other does.
    inked_by_its_cover(one.points, other.points, one.bounds(), cell)
    inked_by_its_cover(other.points, one.points, one.bounds(), cell)
  }

  same_cells(Shape.of(one), Shape.of(other))
}

proof fn inked_by_its_cover(part: [Point], cover: [Point], bounds: Bounds, cell: Cell) {
  require is_covered(part, cover)
  claim if is_inked(part, bounds, cell) { is_inked(cover, bounds, cell) }

  prove every i in 0..part.size {
    every share: Share {
      if is_within(
        cell.offset_of(part[max(i - 1, 0)], bounds),
        cell.offset_of(part[i], bounds),
        share,
        span_of(bounds),
      ) {
        is_inked(cover, bounds, cell)
      }
    }
  } by {
    (from, to) = (part[max(i - 1, 0)], part[i])
    if is_within(cell.offset_of(from, bounds), cell.offset_of(to, bounds), share, span_of(bounds)) {
      prove every j in 0..cover.size {
        every its_share: Share {
          if is_same_place(from, to, share, cover[max(j - 1, 0)], cover[j], its_share) {
            cell.is_crossed_by(cover[max(j - 1, 0)], cover[j], bounds)
          }
        }
      } by {
        if is_same_place(from, to, share, cover[max(j - 1, 0)], cover[j], its_share) {
          crosses_there_too(
            from,
            to,
            share,
            cover[max(j - 1, 0)],
            cover[j],
            its_share,
            bounds,
            cell,
          )
        }
      }
    }
  }
}

proof fn crosses_there_too(
  a: Point,
  b: Point,
  share: Share,
  c: Point,
  d: Point,
  its_share: Share,
  bounds: Bounds,
  cell: Cell,
) {
  spec from = cell.offset_of(a, bounds)
  spec to = cell.offset_of(b, bounds)

  require is_same_place(a, b, share, c, d, its_share)
    and is_within(from, to, share, span_of(bounds))

  claim cell.is_crossed_by(c, d, bounds)

  (its_from, its_to) = (cell.offset_of(c, bounds), cell.offset_of(d, bounds))
  as_near(
    share.between(from.x, to.x),
    share.between(from.y, to.y),
    share.whole,
    its_share.between(its_from.x, its_to.x),
    its_share.between(its_from.y, its_to.y),
    its_share.whole,
    span_of(bounds),
  )
}

proof fn as_near(x: Int, y: Int, whole: Int, its_x: Int, its_y: Int, its_whole: Int, reach: Int) {
  require whole > 0 and its_whole > 0 and x.abs() + y.abs() <= reach * whole
  require its_x * whole == x * its_whole and its_y * whole == y * its_whole
  claim its_x.abs() + its_y.abs() <= reach * its_whole

  prove (x.abs() + y.abs()) * its_whole <= reach * its_whole * whole
}

proof fn same_cells(a: Shape, b: Shape) {
  require (every cell in a.cells { b.cells.has(cell) })
    and every cell in b.cells { a.cells.has(cell) }
  claim a == b
}
