const day = 86_400_000

test "a length of time gets the unit that suits it" {
  expect [period(1000), period(90_000), period(day), period(day * 59 / 2), period(731 * day)]
    == ["1 second", "1.5 minutes", "1 day", "29.5 days", "2 years"]
  expect [duration(0.0), duration(0.000_568), duration(0.004_545), duration(0.79)]
    == ["0 ms", "0.57 ms", "4.5 ms", "790 ms"]
}

test "so do distances and frequencies" {
  expect [distance(0.7795), distance(100.0), distance(1_234_000.0)]
    == ["78 cm", "100 m", "1,234 km"]
  expect [frequency(2.5), frequency(27.6), frequency(1760.2), frequency(14_080.0)]
    == ["2.5 Hz", "28 Hz", "1,760 Hz", "14.1 kHz"]
}

test "a pitch too low to round isn't called zero" { expect frequency(0.0004) == "< 0.01 Hz" }

test "a scale's pitch isn't rounded, and only a note's own has its name" {
  expect [54, 55, 56, 1760, 12_345].map(hertz => named_pitch(hertz))
    == ["54 Hz", "A1 · 55 Hz", "56 Hz", "A6 · 1,760 Hz", "12,345 Hz"]
}

test "a chirp rises when the gaps shrink" {
  weekly = Scale { typical_gap: 7 * day, pitch: 220 }
  expect verdict(:chirp(30 * day, 2 * day), weekly) == Verdict {
    name: "A rising chirp",
    reason: "The pace quickens, from one every 30 days to one every 2 days.",
  }

  expect verdict(:chirp(2 * day, 30 * day), weekly).name == "A falling chirp"
}

test "steady events are only called a tone if they're fast enough to be one" {
  weekly = Scale { typical_gap: 7 * day, pitch: 220 }
  expect verdict(:tone(14 * day), weekly).reason
    == "One comes about every 14 days, which rings at 110 Hz."
  expect verdict(:tone(100 * day), weekly).name == "A slow ticking"
}

test "steady events are called a tone just when their pitch can be heard" (
  pitch: Pitch,
  octaves: u8,
) {
  // The gap is from 1,024 times the typical one down to a 1,024th of it.
  up = Int(octaves % 21)
  heard = verdict(:tone(1 << (20 - up)), Scale { typical_gap: 1024, pitch })
  expect (heard.name == "A steady tone") == (20 * 1024 <= (Int(pitch) << up) <= 20_000 * 1024)
}
