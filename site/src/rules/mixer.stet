// Adds the echoes together. This is done in whole numbers, so that the sum is exact.
import ./scale { ticks_per_sample }

// The pressure of one clap, this many ticks after it began.
spec fn pressure(clap: [i16], tick: Int) -> Int {
  if 0 <= tick < clap.size { clap[tick] } else { 0 }
}

// What the echoes come to at this sample: exactly one clap for each delay, all at the same
// strength.
pub spec fn level(clap: [i16], delays: [Int], sample: Int) -> Int {
  delays.sum(delay => pressure(clap, sample * ticks_per_sample - delay))
}

// There's silence when every echo has ended, or is still to come.
proof fn silent_between_echoes(clap: [i16], delays: [Int], sample: Int) {
  about level(clap, delays, sample)

  require every delay in delays { not (delay <= sample * ticks_per_sample < delay + clap.size) }

  claim level(clap, delays, sample) == 0
}

// Gives `count` samples of the sound, from sample number `first`. A sound can be any length, so
// it's made a stretch at a time.
pub fn mix(clap: [i16], delays: [Int], first: Int, count: Size) -> List<Int> {
  claim result.size == count
  claim every i in 0..count { result[i] == level(clap, delays, first + i) }

  var samples = List.filled(count, 0)
  for delay in delays {
    add_echo(edit samples, clap, delay - first * ticks_per_sample)
  }

  samples
}

// Adds a clap that begins `start` ticks into the samples. It may hang over either end.
fn add_echo(edit samples: List<Int>, clap: [i16], start: Int) {
  claim samples.size == old samples.size
  claim every i in 0..samples.size {
    samples[i] == (old samples)[i] + pressure(clap, i * ticks_per_sample - start)
  }

  from = max(start.ceil_div(ticks_per_sample), 0)
  to = min((start + clap.size).ceil_div(ticks_per_sample), samples.size)
  for i in from..to { samples[i] += clap[i * ticks_per_sample - start] }
}
