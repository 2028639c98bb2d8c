import ./helpers { alphabet_of, sturdy_sign }
import ./spelling { read_alphabet }
import ./stroke { Stroke }

test "one alphabet can win every chapter" {
  expect each(chapters).is_won_by(alphabet_of(thing => sturdy_sign(thing)))
}

test "no chapter is won by the old pictures, or by joining the dots in order" {
  chapter = each(chapters)
  expect not chapter.is_won_by(alphabet_of(thing => thing.picture()))
  expect not chapter.is_won_by(alphabet_of(thing => Stroke.through(thing.dots())))
}

fn score_in_sinai(house: Str) -> Int? {
  signs = read_alphabet("ox.170.140.500.860.830.140_house.{house}_water.100.560.900.560")
  sinai = chapters[0]
  score(try hand_down(signs, sinai.things(), sinai.habits()), sinai.message.signs())
}

test "where two corners jut out equally, the way that the pen went can change the score" {
  expect score_in_sinai("200.850.800.700.800.850.500.150") == 3
  expect score_in_sinai("500.150.800.850.800.700.200.850") == 5
}

test "no chapter is won while one of its signs is missing" {
  chapter = each(chapters)
  var signs = alphabet_of(thing => sturdy_sign(thing))
  signs.erase(each(chapter.things()))
  expect not chapter.is_won_by(signs)
}

expect chapters[0].things() == [:ox, :house, :water]
expect chapters.map(chapter => chapter.things().size) == [3, 4, 5, 5, 6]
