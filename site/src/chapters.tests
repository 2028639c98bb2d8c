import ./helpers/alphabets { alphabet_of, old_pictures, sign_with_flourish, sturdy_alphabet }
import ./point { at }
import ./scribes { descend }
import ./stroke { Stroke, stroke_of }

test "one alphabet can win every chapter" { expect each(chapters).is_won_by(sturdy_alphabet()) }

test "no chapter is won by the old pictures, or by joining the dots in order" {
  chapter = each(chapters)
  expect not chapter.is_won_by(old_pictures())
  expect not chapter.is_won_by(alphabet_of(thing => Stroke.through(thing.dots())))
}

test "a sign that turns twice at one place wears alike from either end, in every chapter" {
  habits = each(chapters).habits()
  forward = stroke_of([100, 560, 500, 360, 400, 460, 500, 360, 500, 560, 900, 560])
  backward = stroke_of([900, 560, 500, 560, 500, 360, 400, 460, 500, 360, 100, 560])
  expect descend(backward, habits).map(it => it.points)
    == descend(forward, habits).map(it => it.points.reversed())
}

// The flourishes are on a coarse grid, where corners often tie.
test "turning signs end for end changes no reading in any chapter" (
  cells: List<u8>,
  turned: List<Thing>,
) {
  flourish = cells.map(cell => at(400 + Int(cell % 4) * 100, 400 + Int(cell / 4 % 4) * 100))
  signs = alphabet_of(thing => sign_with_flourish(thing, flourish))
  var others = copy signs
  for thing in turned {
    expect others.set(thing, Stroke.through(sign_with_flourish(thing, flourish).points.reversed()))
  }

  chapter = chapters[cells.size % chapters.size]
  expect hand_down(others, chapter.things(), chapter.habits())?.map(it => it.reading)
    == hand_down(signs, chapter.things(), chapter.habits())?.map(it => it.reading)
}

test "no chapter is won while one of its signs is missing" {
  chapter = each(chapters)
  var signs = sturdy_alphabet()
  signs.erase(each(chapter.things()))
  expect not chapter.is_won_by(signs)
}

expect chapters[0].things() == [:ox, :house, :water]
expect chapters.map(chapter => chapter.things().size) == [3, 4, 5, 5, 6]

// Scores are saved under the place's name.
expect Set.of(chapters.map(chapter => chapter.place)).size == chapters.size
