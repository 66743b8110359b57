// This clap lasts three samples, and its level tells which tick was read.
fn ramp() -> List<i16> { List.filled_by(24, tick => i16(tick + 1)) }

test "an echo is the clap, delayed" { expect mix(ramp(), [16], 0, 6) == [0, 0, 1, 9, 17, 0] }

test "an echo can begin between two samples" {
  expect mix(ramp(), [13], 0, 6) == [0, 0, 4, 12, 20, 0]
}

test "simultaneous and overlapping echoes add together" {
  expect mix(ramp(), [0, 0, 0], 0, 4) == [3, 27, 51, 0]
  expect mix(ramp(), [0, 8], 0, 5) == [1, 10, 26, 17, 0]
}

test "a sound is the same wherever it's cut into stretches" (ticks: List<u8>) {
  delays = ticks.map(tick => Int(tick))
  for cut in 0..=40 {
    expect mix(ramp(), delays, 0, cut) + mix(ramp(), delays, cut, 40 - cut)
      == mix(ramp(), delays, 0, 40)
  }
}
