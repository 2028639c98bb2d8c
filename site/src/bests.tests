import ./chapters { chapters }

test "no marks and full marks are both real scores, and nothing beyond them is" {
  sinai = chapters[0]
  found = [-1, 0, 5, 6].map(
    saved => Bests { by_place: Map.of([saved], n => ("Sinai", n)) }.best_in(sinai)
  )
  expect found == [none, some(0), some(5), none]
}

// Scores are saved under the place's name.
expect Set.of(chapters.map(chapter => chapter.place)).size == chapters.size
