// How long the listener asks an echo to last, from first to last, and the pitch that fits it.
import ./comparison { Comparison, Kind }
import ./scale { Pitch, TypicalGap, highest_pitch, lowest_pitch, typical_gap }
import ./stairway { Gap, Stairway }

// In tenths of a second.
pub type Length = Int where 1 <= it <= 300

type Seconds = Decimal(1)

// Reads a number of seconds.
pub fn parse(typed: Str) -> Length? {
  entry = typed.trim()

  // Some phones' number pads have a comma and no point. But 1,000 isn't one second.
  number: Text = if entry.bytes is [.., ',', _] { entry.replace(",", ".") } else { entry }
  Length.of((try Seconds.read(number)).units)
}

// The claims state these figures for themselves, so that a slip in the code's own can't pass.

// The ends of hearing range, in hertz.
const promised_lowest = 20
const promised_highest = 19_200

// A second has 48,000 samples of 8 ticks each.
const ticks_in_a_second = 48_000 * 8
const tenths_in_a_second = 10
const ticks_in_a_tenth = ticks_in_a_second / tenths_in_a_second

// A fit `is_limited` if the length needs a pitch that's out of hearing.
pub data Fit { pitch: Pitch, is_limited: Bool }

pub fn fit(stairway: Stairway, length: Length) -> Fit {
  claim if result.is_limited {
    (result.pitch == promised_lowest and rounds_below(stairway, length, promised_lowest))
      or (result.pitch == promised_highest
        and not rounds_below(stairway, length, promised_highest + 1))
  } else {
    rounds_below(stairway, length, result.pitch + 1)
      and not rounds_below(stairway, length, result.pitch)
  }

  // A length is in tenths, so the pitch is 10 * span / divisor. It's rounded by adding a half.
  divisor: Int = typical_gap(stairway) * length
  hertz = (2 * 10 * stairway.span + divisor) / (2 * divisor)
  pitch = hertz.clamp(lowest_pitch, highest_pitch)
  Fit { pitch, is_limited: pitch != hertz }
}

// Whether the pitch that gives just this length is more than half a hertz below `hertz`.
spec fn rounds_below(stairway: Stairway, length: Length, hertz: Int) -> Bool {
  is_half_below(stairway.span, typical_gap(stairway), length, hertz)
}

// That pitch is the span's count of typical gaps, over the length in seconds. Both sides are in
// half hertz, and multiplied out.
spec fn is_half_below(span: Int, gap: Int, length: Int, hertz: Int) -> Bool {
  2 * tenths_in_a_second * span < (2 * hertz - 1) * gap * length
}

// What's heard misses the length only by the rounding, or else to stay in hearing.
pub proof fn lasts_as_asked(compared: Comparison, kind: Kind, length: Length) {
  require compared.scale.pitch == fit(compared.yours, length).pitch

  spec pitch = compared.scale.pitch
  spec asked = length * ticks_in_a_tenth
  spec heard = compared.delays(kind)[compared.yours.gaps.size]
  claim if fit(compared.yours, length).is_limited {
    (pitch == promised_lowest and heard < asked) or (pitch == promised_highest and heard > asked)
  } else {
    2 * pitch * ((heard - asked).abs() - 1) <= asked
  }

  (span, gap) = (compared.yours.span, compared.scale.typical_gap)
  prove heard == span * ticks_in_a_second / (gap * pitch)
  rounding_carries_over(span, gap, pitch, length)
}

// Half a hertz in the pitch is the same share of the length, give or take a tick.
proof fn rounding_carries_over(span: Gap, gap: TypicalGap, pitch: Pitch, length: Length) {
  spec heard = span * ticks_in_a_second / (gap * pitch)
  spec half_of_asked = length * (ticks_in_a_tenth / 2)
  claim if is_half_below(span, gap, length, pitch + 1) {
    heard * pitch < (2 * pitch + 1) * half_of_asked
  }

  claim if not is_half_below(span, gap, length, pitch) {
    (heard + 1) * pitch > (2 * pitch - 1) * half_of_asked
  }

  // A pitch that's held up at the lowest is over too soon, and one that's held down lasts too long.
  claim if pitch == promised_lowest and is_half_below(span, gap, length, promised_lowest) {
    heard < length * ticks_in_a_tenth
  }

  claim if pitch == promised_highest
      and not is_half_below(span, gap, length, promised_highest + 1) {
    heard > length * ticks_in_a_tenth
  }
}
