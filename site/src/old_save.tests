test "no marks and full marks are both real scores, and nothing beyond them is" {
  sinai = chapters[0]
  found = [-1, 0, 5, 6].map(
    saved => OldSave { by_place: Map.of([saved], n => ("Sinai", n)) }.best_in(sinai)
  )
  expect found == [none, some(0), some(5), none]
}

test "an old best counts if it's the higher or the only one" {
  var bests = Bests()
  for (stage, score) in [(0, 4), (1, 2), (2, 0)] { bests.record(stage, score) }
  save = OldSave { by_place: Map.of([("Sinai", 3), ("Byblos", 6), ("Rome", 0)], it => it) }
  expect [0, 1, 2, 3, 4].map(stage => save.added_to(bests).best_in(stage))
    == [some(4), some(6), some(0), none, some(0)]
}
