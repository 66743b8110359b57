// The scale turns the events' time into the sound's time. It does that by giving the typical gap a
// pitch: at 220 Hz, two events that are a typical gap apart echo 1/220 of a second apart.
import ./stairway { Gap, Stairway }

// The sound's time is counted in ticks, which are finer than samples so that a tone stays in tune.
pub const sample_rate = 48_000
pub const ticks_per_sample = 8
pub const ticks_per_second = sample_rate * ticks_per_sample

// In hertz. Hearing goes on to 20,000, but a period of under 20 ticks can be rounded down past
// that.
pub const lowest_pitch = 20
pub const highest_pitch = 19_200

pub type Pitch = Int where lowest_pitch <= it <= highest_pitch

pub type TypicalGap = Gap where it > 0

pub data Scale { typical_gap: TypicalGap, pitch: Pitch }

// Events that all happened at once have no gap to go by, and sound the same at any scale.
const stand_in_gap = 24 * 60 * 60 * 1000

// The median of the gaps. Simultaneous events make one louder echo and no pitch, so their gaps of
// zero are left out.
pub fn typical_gap(stairway: Stairway) -> TypicalGap {
  spec real_gaps = stairway.gaps.filter(gap => gap > 0)
  claim if not real_gaps.is_empty() {
    real_gaps.has(result)
      and 2 * real_gaps.count(gap => gap < result) <= real_gaps.size
      and 2 * real_gaps.count(gap => gap > result) <= real_gaps.size
  }

  sorted = stairway.gaps.filter(gap => gap > 0).sorted()
  if sorted.is_empty() { return stand_in_gap }
  middle = sorted.size / 2
  median = sorted[middle]

  // The shorter gaps all come before the middle, and the longer ones after it.
  prove sorted == sorted[..middle] + sorted[middle..]
  prove sorted[middle..].count(gap => gap < median) == 0
  prove sorted == sorted[..middle + 1] + sorted[middle + 1..]
  prove sorted[..middle + 1].count(gap => gap > median) == 0
  median
}

// How many ticks of sound this much of the events' time takes, rounded down.
pub fn Scale.ticks(self, length: Gap) -> Int {
  claim result == length * ticks_per_second / (@typical_gap * @pitch)
  claim result >= 0

  Int(i128(length) * ticks_per_second / (i128(@typical_gap) * @pitch))
}

// Echoes that are this many ticks apart repeat from 20 to 20,000 times a second.
pub spec fn is_audible(period: Int) -> Bool {
  20 * period <= sample_rate * ticks_per_sample <= 20_000 * period
}

// The first echo is at 0 or later, and none comes before the one ahead of it.
pub spec fn are_in_order(delays: [Int]) -> Bool {
  every j in 0..delays.size {
    delays[j] >= 0 and every i in 0..j { delays[i] <= delays[j] }
  }
}

// Whether these are the delays of a stairway's echoes at this scale.
pub spec fn Scale.places(self, stairway: Stairway, delays: [Int]) -> Bool {
  gaps = stairway.gaps

  // Each step has one delay, in proportion to its distance from the first.
  delays.size == gaps.size + 1
    and every i in 0..delays.size {
      delays[i] == gaps[..i].sum() * ticks_per_second / (@typical_gap * @pitch)
    }
    // Wherever a typical gap falls, rounding doesn't take its echoes out of hearing.
    and every i, gap in gaps {
      if gap == @typical_gap { is_audible(delays[i + 1] - delays[i]) }
    }
}

// When each step's echo comes back, in ticks after the first.
pub fn Scale.delays(self, stairway: Stairway) -> List<Int> {
  claim @places(stairway, result)
  claim are_in_order(result)

  stairway.offsets().map(offset => @ticks(offset))
}

pub fn Scale.seconds(self, length: Gap) -> F64 { F64(length) / F64(@typical_gap) / F64(@pitch) }

// The pitch of a run of gaps of this length, in hertz.
pub fn Scale.hertz(self, gap: Gap) -> F64 { 1.0 / @seconds(gap) }

const speed_of_sound = 343.0

// How deep a stretch of real stairs would be, for the sound to take this long there and back.
pub fn Scale.meters(self, length: Gap) -> F64 { @seconds(length) * speed_of_sound / 2.0 }
