import time

test "the typical gap is the median, whatever one long silence does to the mean" {
  expect typical_gap(Stairway.of([0, 9000, 9003, 9004, 9011, 9013])) == 3
}

test "simultaneous events don't drag the typical gap to zero" {
  expect typical_gap(Stairway.of([0, 0, 0, 0, 50, 50, 50])) == 50
  expect typical_gap(Stairway.of([5, 5])) == stand_in_gap
}

test "a typical gap lasts one period of the pitch" {
  scale = Scale { typical_gap: 7000, pitch: 200 }
  expect scale.ticks(7000) == 1920 and scale.ticks(21_000) == 5760
  expect scale.hertz(3500) == 400.0
  expect scale.meters(7000).to_fixed(4) == "0.8575"
}

test "the whole calendar at the slowest scale doesn't overflow" {
  widest = Stairway.of([time.min_millis, time.max_millis])
  expect Scale { typical_gap: 1, pitch: 20 }.ticks(widest.span) == widest.span * 19_200
}
