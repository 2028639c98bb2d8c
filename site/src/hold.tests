import ./stroke { stroke_of }
import ./things { Thing }

fn moved(numbers: [Int], part: Part, place: Point) -> Stroke {
  var hold = Hold(stroke_of(numbers), part)
  hold.move_to(place)
  hold.shape()
}

const vee = [170, 140, 500, 860, 830, 140]

expect moved(vee, :point(1), at(500, 815)) == stroke_of([170, 140, 500, 815, 830, 140])
expect moved(vee, :side(1), at(900, 600)) == stroke_of([170, 140, 500, 860, 900, 600, 830, 140])

test "a point that's no longer a corner goes, whether or not it's the one that moved" {
  expect moved(vee, :point(1), at(400, 140)).points == [at(170, 140), at(830, 140)]
  expect moved([0, 0, 100, 0, 100, 100], :point(2), at(300, 0)).points == [at(0, 0), at(300, 0)]
  expect moved(vee, :point(0), at(500, 860)).points == [at(500, 860), at(830, 140)]
}

test "a slanting side gets no corner until it's pulled" {
  sign = stroke_of([0, 0, 301, 100])
  expect Hold(sign, :side(0)).start == at(150, 50) and Hold(sign, :side(0)).shape() == sign
  expect Hold(sign, :side(0), pressed: at(90, 60)).shape() == sign
}

test "a press takes the nearest point in reach, ahead of any side" {
  points = stroke_of([100, 100, 150, 100, 150, 500]).points
  expect part_near(points, at(124, 100), 40) == :point(0)
  expect part_near(points, at(126, 100), 40) == :point(1)
  expect part_near(points, at(150, 140), 40) == :point(1)
  expect part_near(points, at(150, 141), 40) == :side(1)
  expect part_near(points, at(190, 300), 40) == :side(1)
  expect part_near(points, at(191, 300), 40) is none
}

expect part_near(Thing.house.picture().points, at(420, 850), 40) == :point(0)

expect without_point(stroke_of(vee), 1) == stroke_of([170, 140, 830, 140])
expect without_point(stroke_of(vee), 0) == stroke_of([500, 860, 830, 140])
expect without_point(stroke_of([0, 0, 50, 0, 70, 90, 90, 0, 200, 0]), 2).points.size == 2

// The points are on a coarse grid, where they often meet or line up.
test "what was held can still be found once it's let go" (cells: List<u8>, pick: u8, target: u8) {
  sign = Stroke.through([at(0, 0), at(300, 100)] + cells.map(cell => on_grid(cell)))
  i = Int(pick) % (2 * sign.points.size - 1)
  var hold = Hold(sign, if i % 2 == 0 { :point(i / 2) } else { :side(i / 2) })
  hold.move_to(on_grid(target))
  points = hold.shape().points
  match hold.part_in_shape() {
    :point(j) => expect points[j] == hold.place
    :side(j) => expect squared_gap(hold.place, points[j], points[j + 1]) == 0
  }
}

fn on_grid(cell: u8) -> Point { at(Int(cell % 4) * 100, Int(cell / 4 % 3) * 100) }
