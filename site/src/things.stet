// The things that need a sign, and what each one's stroke has to do.
import ./point { Point, at }
import ./stroke { Stroke, length, passes, stroke_of }

// `ink` is the longest that the sign's stroke may be. There's enough to trace the old picture with
// an unsteady hand.
pub table Thing | title: Str | ink: Int {
  ox            | "Ox"       | 2800
  house         | "House"    | 3000
  water         | "Water"    | 2000
  snake         | "Snake"    | 2200
  eye           | "Eye"      | 3000
  hand          | "Hand"     | 3800
}

// Such as "ox, house and water".
pub fn names_of(things: [Thing]) -> Text { in_a_list(things.map(thing => Text(thing.name))) }

pub fn in_a_list(items: [Text]) -> Text {
  if items.size <= 1 { return items.join("") }
  "{items[..items.size - 1].join(", ")} and {items[items.size - 1]}"
}

// A stroke goes through a dot if it comes this close to the dot's center.
pub const dot_radius = 45

pub fn Thing.dots(self) -> List<Point> {
  match self {
    :ox => [at(170, 140), at(830, 140), at(500, 860)]
    :house => [at(200, 850), at(500, 150), at(800, 850)]
    :water => [at(100, 560), at(500, 560), at(900, 560)]
    :snake => [at(130, 270), at(500, 520), at(870, 730)]
    :eye => [at(100, 500), at(500, 290), at(900, 500)]
    :hand => [at(170, 520), at(790, 300), at(420, 880)]
  }
}

pub fn Thing.missed_dots(self, points: [Point]) -> List<Point> {
  @dots().filter(dot => not passes(points, dot, dot_radius))
}

pub fn Thing.allows(self, stroke: Stroke) -> Bool {
  claim result
    == (length(stroke.points) <= @ink
      and every dot in @dots() { passes(stroke.points, dot, dot_radius) })

  length(stroke.points) <= @ink and @dots().all(dot => passes(stroke.points, dot, dot_radius))
}

// A careful picture of the thing, which the player can start from. These don't travel well.
pub fn Thing.picture(self) -> Stroke {
  match self {
    :ox => stroke_of([
      170, 140, 190, 250, 260, 335, 370, 380, 500, 390, 630, 430, 770, 480, 650, 550, 620, 700,
      580, 820, 500, 860, 420, 820, 380, 700, 350, 550, 230, 480, 370, 430, 630, 380, 740, 335,
      810, 250, 830, 140,
    ])
    :house => stroke_of([
      420, 850, 200, 850, 200, 440, 500, 150, 800, 440, 800, 850, 580, 850, 580, 630, 420, 630,
      420, 850,
    ])
    :water => stroke_of([
      100, 560, 200, 420, 300, 560, 400, 420, 500, 560, 600, 420, 700, 560, 800, 420, 900, 560,
    ])
    :snake => stroke_of([
      230, 300, 130, 270, 210, 200, 310, 220, 350, 320, 310, 450, 270, 580, 290, 690, 370, 730,
      450, 660, 500, 520, 560, 440, 640, 450, 690, 550, 720, 670, 780, 740, 870, 730,
    ])
    :eye => stroke_of([
      500, 290, 350, 320, 220, 390, 100, 500, 220, 610, 350, 680, 500, 710, 650, 680, 780, 610,
      900, 500, 780, 390, 650, 320, 500, 290, 400, 340, 365, 440, 410, 535, 500, 565, 590, 535,
      635, 440, 600, 340, 500, 290,
    ])
    :hand => stroke_of([
      420, 880, 170, 520, 360, 590, 320, 200, 450, 450, 490, 130, 560, 440, 660, 170, 660, 480,
      790, 300, 680, 720, 590, 880,
    ])
  }
}

test "each picture is a sign that could have been drawn" {
  thing = each(Thing.all)
  expect thing.allows(thing.picture())
}
