// An alphabet as text that's safe in a link, such as "ox.170.140.500.860.830.140_water.100.560…".
import ./alphabet { Alphabet }
import ./point { Coordinate, Point, at }
import ./stroke { Stroke }
import ./things { Thing }

pub fn spell(letters: Alphabet) -> Text {
  Thing.all
    .filter_map(thing => {
      sign = try letters.signs.get(thing)
      "{thing.name}.{sign.points.map(point => "{point.x}.{point.y}").join(".")}"
    })
    .join("_")
}

// The text may have been cut short or edited, so a sign that's garbled or breaks a rule is left
// out.
pub fn read_alphabet(text: Str) -> Alphabet {
  var letters = Alphabet()
  for entry in text.split('_') {
    (name, some(numbers)) = entry.cut('.') else continue
    thing = Thing.from_name(name) else continue
    _ = letters.set(thing, read_stroke(numbers) else continue)
  }

  letters
}

fn read_stroke(text: Str) -> Stroke? {
  var points = List<Point>()
  for pair in text.split('.').list().chunks(2) {
    [x, y] = pair else return none
    points.push(at(try Coordinate.of(try x.to_int()), try Coordinate.of(try y.to_int())))
  }

  if points.is_empty() { none } else { Stroke.through(points) }
}
