// Alphabets that several files' tests use.
import ./alphabet { Alphabet }
import ./pen { Draft }
import ./point { Point, at }
import ./stroke { Stroke, length, stroke_of }
import ./things { Thing }

// One alphabet that survives every chapter. A search found it, and it's a spoiler.
pub table sturdy_sign(thing: Thing) -> Stroke {
  :ox    => stroke_of([500, 860, 170, 140, 830, 140])
  :house => stroke_of([200, 500, 500, 150, 800, 600, 800, 850, 200, 850])
  :water => stroke_of([900, 560, 100, 560])
  :snake => stroke_of([300, 200, 130, 270, 870, 730, 500, 520, 600, 400, 300, 800])
  :eye   => stroke_of([500, 290, 900, 500, 500, 900, 100, 500])
  :hand  => stroke_of([790, 300, 700, 600, 420, 880, 170, 520])
}

// A sign that joins its dots in order, and then goes on for as long as its ink lasts.
pub fn sign_with_flourish(thing: Thing, flourish: [Point]) -> Stroke {
  var draft = Draft(thing, thing.dots()[0])
  for point in thing.dots() + flourish { draft.line_to(point) }
  Stroke.through(draft.points)
}

// No hand could draw this, but a link could hold it. All its spare ink goes on the tiniest corners.
pub fn busiest_sign(thing: Thing) -> Stroke {
  dots = thing.dots()
  spare = thing.ink - length(dots)
  Stroke.through(List.filled_by(spare / 2 * 2, i => at(dots[0].x + i % 2, dots[0].y)) + dots)
}

pub fn alphabet_of(sign_for: fn(Thing) -> Stroke) -> Alphabet {
  var made = Alphabet()
  for thing in Thing.all { expect made.set(thing, sign_for(thing)) }
  made
}
