// A speaker for page tests, and ways to make out what it was given.
import math
import ../speaker { Speaker }

pub data Ears { is_deaf: Bool = false }

pub Ears is Speaker {
  fn wake(self) -> Speaker.wake {
    if @is_deaf { :unavailable } else { :ready }
  }

  fn queue(self, _second: Int, _samples: [F32]) {}
  fn hush(self) {}
}

// Each sound that has been played so far.
pub fn sounds() -> List<List<F32>> {
  var heard = List<List<F32>>()
  for call in Speaker.queue.calls {
    if call.args.second == 0 { heard.push([]) }
    heard[heard.size - 1].extend(call.args.samples)
  }

  heard
}

// Where each echo of a sound peaks, in samples after the first, and how many claps strong it is.
// The echoes have to be far enough apart not to overlap, and one of them has to be a single one.
pub fn echoes_in(sound: [F32]) -> List<(Int, Int)> {
  var peaks = List<(Int, F32)>(), at = 1000
  while at < sound.size {
    if sound[at] == 0.0 {
      at += 1
      continue
    }

    echo = sound[at..min(at + 800, sound.size)]
    peak = echo.max() else 0.0
    peaks.push((at + (echo.find(peak) else 0), peak))
    at += 800
  }

  single = peaks.map(peak => peak.1).min() else return []
  peaks.map(((place, peak)) => (place - peaks[0].0, (peak / single).round().to_int() else 0))
}

// The mean sample over the middle half of a sound's echoes, and the RMS of the swing about it.
pub fn mean_and_swing(sound: [F32]) -> (F64, F64) {
  quarter = (sound.size - 19_200 - 768) / 4
  middle = sound[19_200 + quarter..19_200 + 3 * quarter].map(sample => F64(sample))
  mean = math.sum_of(middle, sample => sample) / F64(middle.size)
  (
    mean,
    (math.sum_of(middle, sample => (sample - mean) * (sample - mean)) / F64(middle.size)).sqrt(),
  )
}
