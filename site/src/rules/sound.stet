// What the listener hears: their own clap, a pause while it crosses the plaza, and the echoes.
import ./clap { Clap, clap_ticks, full_level }
import ./mixer { mix }
import ./scale { sample_rate, ticks_per_sample }

// The pause keeps the clap itself from masking the first echoes.
const pause_samples = sample_rate * 4 / 10
pub const pause_seconds = F64(pause_samples) / F64(sample_rate)

// The loudest that any sample gets, where 1 is all that a speaker takes.
const ceiling = 0.9

// `loudest` is the highest level in any of the stairways that are being compared. They're all
// turned down by the same amount to fit it, so a louder echo always means more events.
pub data Sound { clap: Clap, delays: List<Int>, loudest: Int }

// The samples from the start of the first echo to the end of the last.
fn echo_length(delays: [Int]) -> Int {
  ((delays.last() else 0) + clap_ticks).ceil_div(ticks_per_sample)
}

pub fn Sound.length(self) -> Int { pause_samples + echo_length(@delays) }

pub fn Sound.seconds(self) -> F64 { F64(@length()) / F64(sample_rate) }

// Gives `count` samples, from sample number `first`.
pub fn Sound.samples(self, first: Int, count: Size) -> List<F32> {
  own_clap = mix(@clap, [0], first, count)
  echoes = mix(@clap, @delays, first - pause_samples, count)

  // One echo is at most half as strong as the clap that it answers.
  (clap_gain, echo_gain) = (ceiling / F64(full_level), ceiling / F64(max(@loudest, 2 * full_level)))
  List.filled_by(count, i => F32(F64(own_clap[i]) * clap_gain + F64(echoes[i]) * echo_gain))
}

// This is enough to hold one echo, wherever it starts between two samples.
const stretch_samples = clap_ticks / ticks_per_sample + 1

// Cuts the echoes into slices of equal length, and gives the highest level in each. The delays have
// to be in order. Silences are skipped, since one can last for days.
pub fn outline(clap: [i16], delays: [Int], slices: Size) -> List<Int> {
  slice_length = F64(echo_length(delays)) / F64(slices)
  var levels = List.filled(slices, 0), reached = 0
  for delay in delays {
    if (delay + clap_ticks).ceil_div(ticks_per_sample) <= reached { continue }
    first = max(reached, delay / ticks_per_sample)
    reached = first + stretch_samples
    start = F64(first)
    for i, sample in mix(clap, sounding(delays, first, reached), first, stretch_samples) {
      slice = ((start + F64(i)) / slice_length).to_int_clamped(0, slices - 1)
      levels[slice] = max(levels[slice], sample.abs())
    }
  }

  levels
}

// The delays whose echoes can be heard between these two samples.
fn sounding(delays: [Int], from: Int, to: Int) -> [Int] {
  ended = delays.partition_point(delay => delay + clap_ticks <= from * ticks_per_sample)
  begun = delays.partition_point(delay => delay < to * ticks_per_sample)
  delays[ended..begun]
}
