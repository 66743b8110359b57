import math { tau }
import ../support/ears { mean_and_swing }
import ./clap { synthesize }
import ./comparison { Comparison }
import ./stairway { Instant, Stairway }

fn sound_of(instants: [Instant], pitch: Int) -> Sound {
  delays = Comparison(Stairway.of(instants), pitch, 1).delays(:yours)
  made = synthesize()
  Sound(made, delays, outline(made, delays, 1)[0])
}

fn peak(samples: [F32]) -> F64 { samples.map(sample => F64(sample).abs()).max() else 0.0 }

// How much of this frequency the samples have, by one term of a Fourier transform.
fn strength(samples: [F32], hertz: Int) -> F64 {
  var real = 0.0, imaginary = 0.0
  for i, sample in samples {
    angle = tau * F64(hertz * i) / 48_000.0
    real += F64(sample) * angle.cos()
    imaginary += F64(sample) * angle.sin()
  }

  real.hypot(imaginary)
}

// The frequency at which the samples best repeat, from 150 to 600 Hz.
fn heard_pitch(samples: [F32]) -> Int {
  likeness = List.filled_by(240, extra => {
    math.dot(samples[80 + extra..], samples[..samples.size - 80 - extra])
  })

  48_000 / (80 + (likeness.find(likeness.max() else 0.0) else panic("the best is among them")))
}

test "the clap comes first, then 0.4 seconds of quiet, then an echo at half its strength" {
  sound = sound_of([0], 220)
  expect sound.length() == 19_200 + 768
  samples = sound.samples(0, 24_000)
  expect 0.85 < peak(samples[..768]) <= 0.9
  expect peak(samples[768..19_200]) == 0.0 and peak(samples[19_968..]) == 0.0
  expect samples[19_200..19_968] == samples[..768].map(sample => sample / 2.0)
}

test "evenly spaced events ring at the scale's pitch and its overtones, and not between" {
  steady = sound_of(List.filled_by(200, i => i * 1000), 440).samples(24_000, 9600)
  for overtone in [440, 880, 1320] {
    expect strength(steady, overtone) > 100.0 * strength(steady, overtone - 220)
  }
}

// An evened stairway's echoes can be closer than any pitch, down to several at one tick.
type Hertz = Int where 20 <= it <= 500_000

// Steady echoes for a fifth of a second, or a second if they're few.
fn steady_samples(hertz: Int) -> List<F32> {
  count = if hertz < 200 { hertz } else { hertz / 5 }
  delays = List.filled_by(count + 1, i => i * 384_000 / hertz)
  made = synthesize()
  sound = Sound(made, delays, outline(made, delays, 1)[0])
  sound.samples(0, sound.length())
}

test "steady echoes swing about zero, however close they are" (hertz: Hertz) {
  expect mean_and_swing(steady_samples(hertz)).0.abs() <= 0.01
}

test "so do echoes that all fall at the same point between two samples" {
  hertz = each(1000, 6000, 12_000, 16_000, 24_000, 48_000, 96_000, 384_000)
  expect mean_and_swing(steady_samples(hertz)).0.abs() <= 0.01
}

test "a tone keeps its loudness, from the lowest pitch to the highest" {
  (hertz, usual) = each(
    (20, 0.033),
    (110, 0.074),
    (440, 0.119),
    (1760, 0.279),
    (3000, 0.07),
    (6000, 0.032),
    (10_000, 0.0048),
    (19_200, 0.0012),
  )
  expect 0.9 * usual <= mean_and_swing(steady_samples(hertz)).1 <= 1.2 * usual
}

test "events that speed up rise in pitch" {
  // The gaps shrink from 1,500 to 510, so at 250 Hz the pitch climbs from 168 to 495.
  sound = sound_of(List.filled_by(101, i => 1505 * i - 5 * i * i), 250)
  expect 165 <= heard_pitch(sound.samples(19_200, 1500)) <= 180
  expect 400 <= heard_pitch(sound.samples(sound.length() - 2000, 1200)) <= 495
}

test "a pile of simultaneous events is turned down to fit, and isn't clipped" {
  sound = sound_of(List.filled_by(501, i => if i < 500 { 0 } else { 1000 }), 20)
  samples = sound.samples(19_200, 4000)
  expect peak(samples).to_fixed(4) == "0.9000"
  expect (peak(samples) / peak(samples[2400..])).to_fixed(0) == "500"
}

test "the outline has each slice's highest level" (gaps: List<u16>) {
  made = List.filled_by(clap_ticks, tick => i16(tick % 701 - 400))
  var delays: List<Int> = [0], last = 0
  for gap in gaps[..min(gaps.size, 6)] {
    last += gap
    delays.push(last)
  }

  whole = mix(made, delays, 0, echo_length(delays)).map(sample => sample.abs())
  halves = whole.chunks(whole.size.ceil_div(2)).map(half => half.max() else 0)
  expect outline(made, delays, 2) == halves
}

test "a silence of years takes no time to outline" {
  levels = outline(synthesize(), [0, 0, 384_000 * 3600 * 24 * 900], 3)
  expect levels[0] == 2 * levels[2] and levels[1] == 0 and levels[2] > 0
}
