import ./chapters { chapters }
import ./helpers/alphabets { short_snake, sturdy_alphabet }
import ./spelling { read_alphabet }
import ./stroke { stroke_of }

fn sturdy() -> Forecast { Forecast(chapters).updated(sturdy_alphabet()) }

test "the alphabet that survives has these margins" {
  (stage, full_marks, margins) = each(
    (0, 5, "4 16 21"),
    (1, 6, "6 7 27 13"),
    (2, 7, "15 12 25 13 38"),
    (3, 7, "3 30 62 2 31"),
    (4, 8, "6 7 15 2 20 5"),
  )
  :scores(earned, verdicts) = scorecard_for(sturdy(), stage) else panic("there are no figures")
  expect earned == full_marks and verdicts.map(it => "{it.margin}").join(" ") == margins
}

test "a sign that's behind two others which tie is unreadable" {
  snake = read_alphabet(short_snake).signs[:snake]
  verdict = scorecard_for(sturdy().with_sign(:snake, snake), 3).verdict_for(:snake)
  expect verdict == Verdict { thing: :snake, margin: -2, read_as: none }
  expect verdict?.outcome() == :unreadable
}

test "a sign that isn't allowed changes no figure" {
  expect scorecard_for(sturdy().with_sign(:ox, stroke_of([0, 0, 900, 0])), 0)
    == scorecard_for(sturdy(), 0)
}

test "a chapter names just the signs that it lacks" {
  var signs = sturdy().alphabet
  for thing in [Thing.hand, :snake] { signs.erase(thing) }
  forecast = sturdy().updated(signs)
  expect scorecard_for(forecast, 0) is :scores(5, _)
    and scorecard_for(forecast, 1) == :lacks([:snake])
  expect scorecard_for(forecast, 4) == :lacks([:snake, :hand])
}
