import ./stairway { Stairway }

fn echo_peak(hall: Hall, kind: Kind) -> Text {
  (hall.sound(kind).samples(19_200, 24_000).max() else 0.0).to_fixed(3)
}

test "the evened stairway isn't turned up to match a pile of simultaneous events" {
  hall = Hall(Comparison(Stairway.of([0, 0, 0, 0, 4000]), 20, 1), List.filled(64, i16(30_000)))
  expect echo_peak(hall, :yours) == "0.900" and echo_peak(hall, :evened) == "0.225"
}

test "a shuffle that piles events up isn't clipped" {
  stairway = Stairway.of([0, 0, 1000, 1000, 2000, 2000, 3000, 3000])
  for seed in 0..20 {
    hall = Hall(Comparison(stairway, 20, seed), List.filled(64, i16(30_000)))
    expect echo_peak(hall, :shuffled) == "0.900"
  }
}
