// An alphabet as text that's safe in a link, such as "ox.170.140.500.860.830.140_water.100.560…".
import ./alphabet { Alphabet }
import ./folio { Folio }
import ./point { Coordinate, Point, at }
import ./stroke { Stroke }
import ./things { Thing }

pub fn spell(letters: Alphabet, prefix: Str = "") -> Text {
  Thing.all
    .filter_map(thing => {
      sign = try letters.signs.get(thing)
      "{prefix}{thing.name}.{sign.points.map(point => "{point.x}.{point.y}").join(".")}"
    })
    .join("_")
}

// The text may have been cut short or edited, so a sign that's garbled or breaks a rule is left
// out.
pub fn read_alphabet(text: Str, prefix: Str = "") -> Alphabet {
  var letters = Alphabet()
  for entry in text.split('_') {
    (name, some(numbers)) = entry.cut('.') else continue
    thing = Thing.from_name(name.strip_prefix(prefix) else continue) else continue
    _ = letters.set(thing, read_stroke(numbers) else continue)
  }

  letters
}

// The kept signs follow the others, as in "…_kept-ox.170.140…". With none, it's a plain alphabet.
const kept_prefix = "kept-"

pub fn spell_folio(folio: Folio) -> Text {
  if folio.kept.signs.is_empty() { return spell(folio.alphabet) }
  "{spell(folio.alphabet)}_{spell(folio.kept, prefix: kept_prefix)}"
}

pub fn read_folio(text: Str) -> Folio {
  Folio(read_alphabet(text), read_alphabet(text, prefix: kept_prefix))
}

fn read_stroke(text: Str) -> Stroke? {
  var points = List<Point>()
  for pair in text.split('.').list().chunks(2) {
    [x, y] = pair else return none
    points.push(at(try Coordinate.of(try x.to_int()), try Coordinate.of(try y.to_int())))
  }

  if points.is_empty() { none } else { Stroke.through(points) }
}
