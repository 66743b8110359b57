// How long the listener asks an echo to last, from first to last, and the pitch that fits it.
import ./comparison { Comparison, Kind }
import ./scale { Pitch, TypicalGap, highest_pitch, lowest_pitch, typical_gap }
import ./stairway { Gap, Stairway }

// In tenths of a second.
pub type Length = Int where 1 <= it <= 300

type Seconds = Decimal(1)

// Reads a number of seconds.
pub fn parse(typed: Str) -> Length? {
  entry = typed.trim()

  // Some phones' number pads have a comma and no point. But 1,000 isn't one second.
  number: Text = if entry.bytes is [.., ',', _] { entry.replace(",", ".") } else { entry }
  Length.of((try Seconds.read(number)).units)
}

// A fit `is_limited` if the length needs a pitch that's out of hearing.
pub data Fit { pitch: Pitch, is_limited: Bool }

pub fn fit(stairway: Stairway, length: Length) -> Fit {
  claim if result.is_limited {
    (result.pitch == 20 and rounds_below(stairway, length, 20))
      or (result.pitch == 19_200 and not rounds_below(stairway, length, 19_201))
  } else {
    rounds_below(stairway, length, result.pitch + 1)
      and not rounds_below(stairway, length, result.pitch)
  }

  divisor: Int = typical_gap(stairway) * length
  hertz = (20 * stairway.span + divisor) / (2 * divisor)
  pitch = hertz.clamp(lowest_pitch, highest_pitch)
  Fit { pitch, is_limited: pitch != hertz }
}

// Whether the pitch that gives just this length is more than half a hertz below `hertz`.
spec fn rounds_below(stairway: Stairway, length: Length, hertz: Int) -> Bool {
  20 * stairway.span < (2 * hertz - 1) * typical_gap(stairway) * length
}

// What's heard misses the length only by the rounding, or else to stay in hearing.
pub proof fn lasts_as_asked(compared: Comparison, kind: Kind, length: Length) {
  require compared.scale.pitch == fit(compared.yours, length).pitch

  spec pitch = compared.scale.pitch
  spec asked = length * 38_400
  spec heard = compared.delays(kind)[compared.yours.gaps.size]
  claim if fit(compared.yours, length).is_limited {
    (pitch == 20 and heard < asked) or (pitch == 19_200 and heard > asked)
  } else {
    2 * pitch * ((heard - asked).abs() - 1) <= asked
  }

  (span, gap) = (compared.yours.span, compared.scale.typical_gap)
  prove heard == span * 384_000 / (gap * pitch)
  rounding_carries_over(span, gap, pitch, length)
}

// Half a hertz in the pitch is the same share of the length, give or take a tick.
proof fn rounding_carries_over(span: Gap, gap: TypicalGap, pitch: Pitch, length: Length) {
  spec heard = span * 384_000 / (gap * pitch)
  claim if 20 * span < (2 * pitch + 1) * gap * length {
    heard * pitch < (2 * pitch + 1) * length * 19_200
  }

  claim if 20 * span >= (2 * pitch - 1) * gap * length {
    (heard + 1) * pitch > (2 * pitch - 1) * length * 19_200
  }

  claim if pitch == 20 and 20 * span < 39 * gap * length { heard < length * 38_400 }
  claim if pitch == 19_200 and 20 * span >= 38_401 * gap * length { heard > length * 38_400 }
}
