// How long the listener asks an echo to last, from first to last, and the pitch that fits it.
import ./scale { Pitch, highest_pitch, lowest_pitch, typical_gap }
import ./stairway { Stairway }

// In tenths of a second.
pub type Length = Int where 1 <= it <= 300

type Seconds = Decimal(1)

// Reads a number of seconds.
pub fn parse(typed: Str) -> Length? {
  entry = typed.trim()

  // Some phones' number pads have a comma and no point. But 1,000 isn't one second.
  number: Text = if entry.bytes is [.., ',', _] { entry.replace(",", ".") } else { entry }
  Length.of((try Seconds.read(number)).units)
}

// A fit `is_limited` if the length needs a pitch that's out of hearing.
pub data Fit { pitch: Pitch, is_limited: Bool }

pub fn fit(stairway: Stairway, length: Length) -> Fit {
  claim if result.is_limited {
    (result.pitch == 20 and rounds_below(stairway, length, 20))
      or (result.pitch == 19_200 and not rounds_below(stairway, length, 19_201))
  } else {
    rounds_below(stairway, length, result.pitch + 1)
      and not rounds_below(stairway, length, result.pitch)
  }

  divisor: Int = typical_gap(stairway) * length
  hertz = (20 * stairway.span + divisor) / (2 * divisor)
  pitch = hertz.clamp(lowest_pitch, highest_pitch)
  Fit { pitch, is_limited: pitch != hertz }
}

// Whether the pitch that gives just this length is more than half a hertz below `hertz`.
spec fn rounds_below(stairway: Stairway, length: Length, hertz: Int) -> Bool {
  20 * stairway.span < (2 * hertz - 1) * typical_gap(stairway) * length
}
