import ./point { at }
import ./stroke { stroke_of }

fn draft_of(thing: Thing, points: [Point]) -> Draft {
  var draft = Draft(thing, points[0])
  for point in points[1..] { draft.line_to(point) }
  draft
}

test "the pen stops partway along the line on which the ink runs out" {
  var draft = draft_of(:water, [at(100, 560), at(900, 560), at(900, 60), at(0, 60)])
  expect draft.tip() == at(200, 60) and draft.ink_left() == 0
  draft.line_to(at(0, 0))
  expect draft.tip() == at(200, 60) and draft.points.size == 4
}

// The page says that the pen is dry once it has 1 left, or less.
test "a pen that can't reach its target goes straight toward it, until it's dry" (
  from: Point,
  target: Point,
  ink: u8,
) {
  if distance(from, target) <= ink { return }
  end = farthest_toward(from, target, ink)
  expect Int(ink) - 1 <= distance(from, end) <= ink
  expect squared_gap(end, from, target) <= 1
}

test "a wobble of 12 is steadied, and one of 13 is a corner" {
  expect draft_of(:water, [at(100, 560), at(300, 572), at(900, 560)])
    .steadied()
    .corners()
    .is_empty()
  expect draft_of(:water, [at(100, 560), at(300, 573), at(900, 560)]).steadied().corners()
    == [at(300, 573)]
}

test "a shaky line is steadied, and keeps its real corner" {
  shaky = [
    at(100, 560), at(300, 568), at(500, 553), at(700, 565), at(900, 560), at(905, 400),
    at(900, 200),
  ]
  expect draft_of(:water, shaky).steadied() == stroke_of([100, 560, 900, 560, 900, 200])
}

test "a swerve that only just reaches a dot isn't steadied away" {
  grazing = [at(100, 560), at(110, 610), at(500, 603), at(890, 610), at(900, 560)]
  expect draft_of(:water, grazing).steadied().points.has(at(500, 603))
}

test "a line that needs a slight swerve to reach a dot still loses its slighter tremors" {
  grazing = [at(100, 560), at(110, 610), at(300, 608), at(500, 603), at(890, 610), at(900, 560)]
  expect draft_of(:water, grazing).steadied()
    == stroke_of([100, 560, 110, 610, 500, 603, 890, 610, 900, 560])
}

test "a draft that reached every dot always makes a sign" (thing: Thing, wanders: List<(u8, u8)>) {
  var points = List<Point>()
  for i, dot in thing.dots() {
    for (x, y) in wanders[min(3 * i, wanders.size)..].first_items(3) {
      points.push(at(dot.x + x % 91 - 45, dot.y + y % 91 - 45))
    }

    if wanders.size <= 3 * i { points.push(dot) }
  }

  draft = draft_of(thing, points)
  if thing.missed_dots(draft.points).is_empty() { expect thing.allows(draft.steadied()) }
}

test "a near miss counts if the steadied line goes through the dot" {
  draft = draft_of(:water, [at(100, 600), at(500, 610), at(900, 600)])
  expect Thing.water.missed_dots(draft.points) == [at(500, 560)]
  expect Thing.water.allows(draft.steadied())
}

// The wanders are on a small grid around the middle dot, so that many of them tie, and some are at
// one place. There's ink for them all, there and back.
test "a line is steadied alike from either end" (wanders: List<u8>, goes_back: Bool) {
  middle =
    wanders.first_items(6).map(cell => at(490 + Int(cell % 3) * 10, 544 + Int(cell / 3 % 5) * 8))
  there = [at(100, 560)] + middle + [at(860, 560)]
  points = if goes_back { there + there.reversed() } else { there }
  expect length(points) <= Thing.water.ink
  expect draft_of(:water, points.reversed()).steadied().points
    == draft_of(:water, points).steadied().points.reversed()
}
