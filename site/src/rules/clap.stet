// The clap is made from scratch. It's a pocket of air ringing between two palms, and the crackle of
// skin, each of which is a handful of sine waves that die away within milliseconds.
import math { tau }
import random
import ./scale { ticks_per_second }

// A clap's pressure at each tick. Sounds leave room for just this length and this level.
pub type Clap = List<i16>
  where it.size <= clap_ticks and it.all(level => -full_level <= level <= full_level)

pub const clap_ticks = ticks_per_second * 16 / 1000

// The clap's highest pressure, either way.
pub const full_level = 30_000

// `fade` is the seconds that it takes to fall to about a third.
data Ring { hertz: F64, strength: F64, fade: F64, phase: F64 = 0.0 }

// The low ring matters most, since it's what gives a row of echoes a clear pitch.
const palms = [
  Ring { hertz: 290.0, strength: 0.35, fade: 0.0022 },
  Ring { hertz: 780.0, strength: 0.8, fade: 0.0014 },
  Ring { hertz: 1450.0, strength: 1.0, fade: 0.0009 },
]

fn crackle() -> List<Ring> {
  var dice = random.new(1998)
  List.filled_by(48, _ => Ring {
    hertz: 900.0 * (3.0 * dice.float()).exp2(),
    strength: 0.07,
    fade: 0.0008 + 0.002 * dice.float(),
    phase: tau * dice.float(),
  })
}

fn Ring.pressure(self, seconds: F64) -> F64 {
  @strength * (-seconds / @fade).exp() * (tau * @hertz * seconds + @phase).sin()
}

// The sound swells for a few samples and ends at zero, so neither end clicks.
fn envelope(tick: Int) -> F64 {
  min(F64(tick) / 40.0, 1.0) * min(F64(clap_ticks - 1 - tick) / 800.0, 1.0)
}

// The rings push more than they pull, and close echoes would add that up to a steady offset. This
// takes it back in one swell over the whole clap, which is too slow to change a tone.
fn centered(pressures: [F64]) -> List<F64> {
  swell =
    List.filled_by(pressures.size, tick => 1.0 - (tau * F64(tick) / F64(pressures.size - 1)).cos())
  depth = math.sum_of(pressures, it => it) / math.sum_of(swell, it => it)
  List.filled_by(pressures.size, tick => pressures[tick] - depth * swell[tick])
}

pub fn synthesize() -> Clap {
  var rings = crackle()
  rings.extend(palms)
  ringing = List.filled_by(clap_ticks, tick => {
    seconds = F64(tick) / F64(ticks_per_second)
    envelope(tick) * math.sum_of(rings, ring => ring.pressure(seconds))
  })

  pressures = centered(ringing)
  peak = pressures.map(pressure => pressure.abs()).max() else panic("a clap has some length")
  pressures.map(pressure => {
    level = (pressure / peak * F64(full_level)).round().to_int() else panic("a clap isn't silent")
    i16(level)
  })
}
