// The signs and alphabets that several files' tests use. The constants are spelled as in a link.
import ../alphabet { Alphabet }
import ../pen { Draft }
import ../point { Point, at }
import ../spelling { read_alphabet }
import ../stroke { Stroke, length }
import ../things { Thing }

// One is shaped like a V, and the other like a 7.
pub const vee_ox = "ox.170.140.500.860.830.140"
pub const other_ox = "ox.170.140.830.140.500.860"

// The water is a level line. The house is a roof with one small corner and one gentle one.
pub const simple_signs =
  "{vee_ox}_house.200.850.250.450.500.150.560.330.800.850_water.100.560.900.560"

// The ox looks like the house's roof once it's tilted.
pub const weak_ox = "{other_ox}_house.200.850.500.150.800.850_water.100.560.900.560"

// The house ties with the ox in Sinai, and moving one corner mends it.
pub const tied_house = "{vee_ox}_house.200.850.800.700.800.850.500.150_water.100.560.900.560"

// The ox has a flat foot, the house has a flat roof, and the water is a level line.
pub const blunt_signs = "ox.170.140.400.860.600.860.830.140"
  + "_house.200.850.400.150.600.150.800.850_water.100.560.900.560"

// These six survive every chapter. A search found them, and they're a spoiler.
pub const sturdy_signs = "ox.500.860.170.140.830.140"
  + "_house.200.500.500.150.800.600.800.850.200.850_water.900.560.100.560"
  + "_snake.300.200.130.270.870.730.500.520.600.400.300.800"
  + "_eye.500.290.900.500.500.900.100.500_hand.790.300.700.600.420.880.170.520"

// The same, but for the snake's end, which loses them Byblos, Euboea and Rome.
pub const short_snake = sturdy_signs.replace("400.300.800", "400.300.600")

pub fn alphabet_of(sign_for: fn(Thing) -> Stroke) -> Alphabet {
  var made = Alphabet()
  for thing in Thing.all { expect made.set(thing, sign_for(thing)) }
  made
}

pub fn sturdy_alphabet() -> Alphabet {
  made = read_alphabet(sturdy_signs)
  expect made.signs.size == Thing.all.size
  made
}

pub fn old_pictures() -> Alphabet { alphabet_of(thing => thing.picture()) }
pub fn busiest_alphabet() -> Alphabet { alphabet_of(thing => busiest_sign(thing)) }

// No hand could draw this, but a link could hold it. All its spare ink goes on the tiniest corners.
pub fn busiest_sign(thing: Thing) -> Stroke {
  dots = thing.dots()
  spare = thing.ink - length(dots)
  Stroke.through(List.filled_by(spare / 2 * 2, i => at(dots[0].x + i % 2, dots[0].y)) + dots)
}

// A sign that joins its dots in order, and then goes on for as long as its ink lasts.
pub fn sign_with_flourish(thing: Thing, flourish: [Point]) -> Stroke {
  var draft = Draft(thing, thing.dots()[0])
  for point in thing.dots() + flourish { draft.line_to(point) }
  Stroke.through(draft.points)
}
