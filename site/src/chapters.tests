import ./alphabet { Alphabet }
import ./helpers { alphabet_of, sturdy_sign }
import ./stroke { Stroke }
import ./trial { hand_down, score }

fn signs_lost(chapter: Chapter, signs: Alphabet) -> Int {
  lineages = hand_down(signs, chapter.things(), chapter.habits()) else panic("a sign is missing")
  chapter.message.signs().size - score(lineages, chapter.message.signs())
}

test "one alphabet can win every chapter" {
  expect signs_lost(each(chapters), alphabet_of(thing => sturdy_sign(thing))) == 0
}

test "no chapter is won by the old pictures, or by joining the dots in order" {
  chapter = each(chapters)
  expect signs_lost(chapter, alphabet_of(thing => thing.picture())) > 0
  expect signs_lost(chapter, alphabet_of(thing => Stroke.through(thing.dots()))) > 0
}

expect chapters[0].things() == [:ox, :house, :water]
expect chapters.map(chapter => chapter.things().size) == [3, 4, 5, 5, 6]
