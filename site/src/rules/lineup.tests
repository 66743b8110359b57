test "equal gaps leave nothing to tell apart" {
  expect Lineup.draw(Stairway.of([0, 5, 10, 15]), 1) is none
  expect Lineup.draw(Stairway.of([0]), 1) is none
}

test "the real stairway is behind each door about as often" {
  answers = List.filled_by(300, seed => Lineup.draw(Stairway.of([0, 1, 3]), u32(seed))?.answer)
  expect answers.all(answer => answer is not none)
  for door in 0..door_count { expect 75 <= answers.count(answer => answer == door) <= 125 }
}

test "no door is given away by its length or its loudness" (seed: u32) {
  drawn = Lineup.draw(Stairway.of([0, 0, 10, 10, 30, 30]), seed) else panic("the gaps differ")
  heard = drawn.sounds(Scale { typical_gap: 20, pitch: 100 }, [100])
  expect heard.all(it => it.length() == heard[0].length() and it.loudest == heard[0].loudest)
  expect heard[drawn.answer].delays == [0, 0, 1920, 1920, 5760, 5760]
}

test "luck follows the binomial distribution" {
  expect List.filled_by(6, right => (luck(right, 5) * 243.0).round())
    == [243.0, 211.0, 131.0, 51.0, 11.0, 1.0]
}
