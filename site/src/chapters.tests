import ./helpers { alphabet_of, sturdy_sign }
import ./stroke { Stroke }

test "one alphabet can win every chapter" {
  expect each(chapters).is_won_by(alphabet_of(thing => sturdy_sign(thing)))
}

test "no chapter is won by the old pictures, or by joining the dots in order" {
  chapter = each(chapters)
  expect not chapter.is_won_by(alphabet_of(thing => thing.picture()))
  expect not chapter.is_won_by(alphabet_of(thing => Stroke.through(thing.dots())))
}

expect chapters[0].things() == [:ox, :house, :water]
expect chapters.map(chapter => chapter.things().size) == [3, 4, 5, 5, 6]
