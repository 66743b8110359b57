test "a gap that's half as long is an octave higher, and simultaneous events have no star" {
  comparison = Comparison(Stairway.of([0, 400, 600, 600, 700]), 220, 1)
  sky = Sky.over(comparison)
  laid = steps.lay_out(comparison.yours, steps.wide)
  expect sky.stars(comparison.yours, laid) == "M390.0,170.0h0M690.0,110.0h0M840.0,50.0h0"
  expect sky.levels().map(level => (level.y, level.hertz))
    == [(170.0, 110.0), (110.0, 220.0), (50.0, 440.0)]
}

test "a wide range of gaps gets fewer lines" {
  sky = Sky.over(Comparison(Stairway.of([0, 1, 65, 4161]), 256, 1))
  expect sky.levels().map(level => level.hertz) == [4.0, 32.0, 256.0, 2048.0, 16_384.0]
}
