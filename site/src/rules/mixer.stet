// Adds the echoes together. This is done in whole numbers, so that the sum is exact.
import ./scale { ticks_per_sample }

// The pressure of one clap, this many ticks after it began.
spec fn pressure(clap: [i16], tick: Int) -> Int {
  if 0 <= tick < clap.size { clap[tick] } else { 0 }
}

// Gives `count` samples of the sound, from sample number `first`. A sound can be any length, so
// it's made a stretch at a time.
pub fn mix(clap: [i16], delays: [Int], first: Int, count: Size) -> List<Int> {
  // Each sample is the sum of exactly one clap for each delay, all at the same strength.
  claim result.size == count
  claim every i in 0..count {
    result[i] == delays.sum(delay => pressure(clap, (first + i) * ticks_per_sample - delay))
  }

  var samples = List.filled(count, 0)
  for delay in delays {
    add_echo(edit samples, clap, delay - first * ticks_per_sample)
  }

  samples
}

// Adds a clap that begins `start` ticks into the samples. It may hang over either end.
fn add_echo(edit samples: List<Int>, clap: [i16], start: Int) {
  claim samples.size == old samples.size
  claim every i in 0..samples.size {
    samples[i] == (old samples)[i] + pressure(clap, i * ticks_per_sample - start)
  }

  from = max(start.ceil_div(ticks_per_sample), 0)
  to = min((start + clap.size).ceil_div(ticks_per_sample), samples.size)
  for i in from..to { samples[i] += clap[i * ticks_per_sample - start] }
}
