// What the listener hears: their own clap, a pause while it crosses the plaza, and the echoes.
import ./clap { Clap, clap_ticks, full_level }
import ./mixer { level, mix }
import ./scale { are_in_order, sample_rate, ticks_per_sample }

// The pause keeps the clap itself from masking the first echoes.
const pause_samples = sample_rate * 4 / 10
pub const pause_seconds = F64(pause_samples) / F64(sample_rate)

// The loudest that any sample gets, where 1 is all that a speaker takes.
const ceiling = 0.9

// The claims state these figures for themselves, so that a slip in the code's own can't pass.

// The pause is 0.4 seconds, at 48,000 samples a second.
const promised_pause = 19_200

// The clap's highest level is played at this share of what a speaker takes.
const promised_clap_level = 30_000
const promised_ceiling = 0.9

// Echoes are turned down as if they reached this level at least, so one is at most half a clap.
const promised_least_peak = 2 * promised_clap_level

// Rounding can take a sample a hair past the ceiling, but never past this.
const clipping_limit = 0.901

// `loudest` is the highest level in any of the stairways that are being compared. They're all
// turned down by the same amount to fit it, so a louder echo always means more events.
pub type Sound {
  pub readonly clap: Clap,
  pub readonly delays: List<Int>,
  pub readonly loudest: Int,
}
  claim are_in_order(@delays) and stay_within(@clap, @delays, @loudest)

pub fn Sound.new(clap: Clap, take delays: List<Int>, loudest: Int) -> Sound {
  proved require are_in_order(delays) and stay_within(clap, delays, loudest)
  claim result.clap == clap and result.delays == delays and result.loudest == loudest

  Sound { clap, delays, loudest }
}

// Sounds can be fairly compared if only the delays between their two ends tell them apart.
pub spec fn are_matched(sounds: [Sound], clap: Clap, loudest: Int) -> Bool {
  every sound in sounds {
    sound.clap == clap
      and sound.loudest == loudest
      and sound.delays.last() == sounds[0].delays.last()
  }
    // They're turned down no further than the loudest of them needs.
    and any sound in sounds { reach(clap, sound.delays, loudest) }
}

// The samples from the start of the first echo to the end of the last.
fn echo_length(delays: [Int]) -> Int {
  ((delays.last() else 0) + clap_ticks).ceil_div(ticks_per_sample)
}

// The sample at which the last echo is over.
pub spec fn Sound.end(self) -> Int {
  promised_pause + ((@delays.last() else 0) + clap_ticks).ceil_div(ticks_per_sample)
}

pub fn Sound.length(self) -> Int {
  claim result == @end()

  // Nothing is cut off, since the clap and every echo are over by then.
  claim every sample: Int {
    if sample >= result { @own_level(sample) == 0 and @echo_level(sample) == 0 }
  }

  pause_samples + echo_length(@delays)
}

pub fn Sound.seconds(self) -> F64 { F64(@length()) / F64(sample_rate) }

// The listener's own clap starts the sound.
spec fn Sound.own_level(self, sample: Int) -> Int { level(@clap, [0], sample) }

// The echoes start after the pause.
spec fn Sound.echo_level(self, sample: Int) -> Int {
  level(@clap, @delays, sample - promised_pause)
}

// What the speaker should be given at this sample. Every echo gets the same gain.
spec fn Sound.is_heard_as(self, sample: Int, given: F32) -> Bool {
  own = F64(@own_level(sample)) * (promised_ceiling / F64(promised_clap_level))
  echoes = F64(@echo_level(sample)) * (promised_ceiling / F64(max(@loudest, promised_least_peak)))
  given == F32(own + echoes)
}

// Gives `count` samples, from sample number `first`.
pub fn Sound.samples(self, first: Int, count: Size) -> List<F32> {
  claim result.size == count
  claim every i in 0..count { @is_heard_as(first + i, result[i]) }

  // Nothing clips.
  claim every given in result { F64(given).abs() <= clipping_limit }

  // No echo is turned down to nothing, and there's no sound but the clap and its echoes.
  claim every i in 0..count {
    (result[i] == 0.0) == (@own_level(first + i) == 0 and @echo_level(first + i) == 0)
  }

  own_clap = mix(@clap, [0], first, count)
  echoes = mix(@clap, @delays, first - pause_samples, count)

  // One echo is at most half as strong as the clap that it answers.
  (clap_gain, echo_gain) = (ceiling / F64(full_level), ceiling / F64(max(@loudest, 2 * full_level)))
  List.filled_by(count, i => {
    // The clap is over before the echoes begin, so only one of the two is sounding.
    prove own_clap[i] == 0 or echoes[i] == 0
    proof blend_fits(own_clap[i], echoes[i], max(@loudest, 2 * full_level))
    F32(F64(own_clap[i]) * clap_gain + F64(echoes[i]) * echo_gain)
  })
}

// Rounding never takes a sample past the ceiling by more than a hair, nor down to zero.
proof fn blend_fits(own: Int, echoes: Int, limit: Int) {
  require own == 0 or echoes == 0
  require own.abs() <= promised_clap_level, echoes.abs() <= limit
  require promised_least_peak <= limit <= Int.max_value()

  spec given = F32(
    F64(own) * (promised_ceiling / F64(promised_clap_level))
      + F64(echoes) * (promised_ceiling / F64(limit))
  )
  claim F64(given).abs() <= clipping_limit
  claim (given == 0.0) == (own == 0 and echoes == 0)
}

// Whether these are the samples of that second. Only the sound's end makes one short.
pub spec fn Sound.has_second(self, second: Int, samples: [F32]) -> Bool {
  first = second * sample_rate
  samples.size == min(sample_rate, @end() - first)
    and every i, given in samples { @is_heard_as(first + i, given) }
}

pub fn Sound.second(self, second: Int) -> List<F32> {
  claim @has_second(second, result)

  first = second * sample_rate
  @samples(first, min(sample_rate, @length() - first))
}

// This is enough to hold one echo, wherever it starts between two samples.
const stretch_samples = clap_ticks / ticks_per_sample + 1

// The echoes never go past this level, either way.
spec fn stay_within(clap: [i16], delays: [Int], limit: Int) -> Bool {
  every sample: Int { level(clap, delays, sample).abs() <= limit }
}

// The echoes are at just this level at some time, either way.
spec fn reach(clap: [i16], delays: [Int], peak: Int) -> Bool {
  any sample: Int { level(clap, delays, sample).abs() == peak }
}

// Cuts the echoes into slices of equal length, and gives the highest level in each. Silences are
// skipped, since one can last for days.
pub fn outline(clap: Clap, delays: [Int], slices: Size) -> List<Int> {
  require slices > 0
  proved require are_in_order(delays)
  claim result.size == slices

  // No peak is missed, and none is made up.
  claim any peak in result { stay_within(clap, delays, peak) }
  claim every peak in result { reach(clap, delays, peak) }

  slice_length = F64(echo_length(delays)) / F64(slices)
  var levels = List.filled(slices, 0), reached = 0
  spec var tallest = 0

  // A slice in which nothing sounds keeps its 0, which is the level before the first echo.
  prove level(clap, delays, -1) == 0
  for done, delay in delays {
    invariant levels.size == slices and 0 <= tallest < slices and reached >= 0
    invariant every peak in levels { reach(clap, delays, peak) }
    invariant every earlier in 0..done {
      delays[earlier] + clap_ticks <= reached * ticks_per_sample
    }

    // The tallest slice so far is as high as any sample so far, even one that was skipped.
    invariant every seen: Int {
      if seen < reached { level(clap, delays, seen).abs() <= levels[tallest] }
    }

    if (delay + clap_ticks).ceil_div(ticks_per_sample) <= reached { continue }
    first = max(reached, delay / ticks_per_sample)
    reached = first + stretch_samples
    start = F64(first)
    for i, sample in mix(clap, sounding(clap, delays, first, reached), first, stretch_samples) {
      invariant every peak in levels { reach(clap, delays, peak) }
      invariant every seen: Int {
        if seen < first + i { level(clap, delays, seen).abs() <= levels[tallest] }
      }

      slice = ((start + F64(i)) / slice_length).to_int_clamped(0, slices - 1)
      levels[slice] = max(levels[slice], sample.abs())
      spec tallest = if levels[slice] > levels[tallest] { slice } else { tallest }
    }
  }

  levels
}

// The delays whose echoes can be heard between these two samples.
fn sounding(clap: Clap, delays: [Int], from: Int, to: Int) -> [Int] {
  proved require are_in_order(delays)
  claim every sample in from..to { level(clap, result, sample) == level(clap, delays, sample) }

  ended = delays.partition_point(delay => delay + clap_ticks <= from * ticks_per_sample)
  begun = delays.partition_point(delay => delay < to * ticks_per_sample)

  // The echoes that are left out add nothing.
  prove every delay in delays[begun..] { delay >= to * ticks_per_sample }
  prove if ended <= begun {
    delays == delays[..ended] + delays[ended..begun] + delays[begun..]
  }

  prove every sample in from..to { level(clap, delays[..ended], sample) == 0 }
  prove every sample in from..to { level(clap, delays[begun..], sample) == 0 }
  delays[ended..begun]
}
