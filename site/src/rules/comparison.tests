// The gaps are 10, 0, 20 and 90, so the typical one is 20, which takes 1,920 ticks at 200 Hz.
fn lopsided(seed: Int) -> Comparison { Comparison(Stairway.of([0, 10, 10, 30, 120]), 200, seed) }

test "each event's delay follows its distance from the first" {
  expect lopsided(1).delays(:yours) == [0, 960, 960, 2880, 11_520]
}

test "the evened stairway is heard at the listener's scale, and not at one of its own" {
  expect lopsided(1).delays(:evened) == [0, 2880, 5760, 8640, 11_520]
}

test "a shuffled stairway has the same silences in some order" (seed: Int) {
  delays = lopsided(seed).delays(:shuffled)
  expect List.filled_by(4, i => delays[i + 1] - delays[i]).sorted() == [0, 960, 1920, 8640]
}
