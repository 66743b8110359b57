// The sky is a chart of the echo's pitch. Each gap is a star above its tread, and a shorter gap is
// a higher star.
import ../rules/comparison { Comparison }
import ../rules/scale { Scale }
import ../rules/stairway { Gap, Stairway }
import ./steps { Step, point }

const top = 50.0
const bottom = 170.0

// The sky runs from `lowest` to `highest`, in octaves above the pitch of the typical gap.
pub data Sky { scale: Scale, lowest: F64, highest: F64 }

// All three stairways fit under the one sky, so their stars can be compared.
pub fn Sky.over(comparison: Comparison) -> Sky {
  var lowest = -1.0, highest = 1.0
  for gap in comparison.yours.gaps + comparison.evened.gaps {
    if gap == 0 { continue }
    lowest = min(lowest, octaves(comparison.scale, gap))
    highest = max(highest, octaves(comparison.scale, gap))
  }

  Sky { scale: comparison.scale, lowest, highest }
}

fn octaves(shared: Scale, gap: Gap) -> F64 { (F64(shared.typical_gap) / F64(gap)).log2() }

fn Sky.y(self, octave: F64) -> F64 {
  bottom - (bottom - top) * (octave - @lowest) / (@highest - @lowest)
}

// Each star is a line of no length, which a round cap turns into a dot.
pub fn Sky.stars(self, stairway: Stairway, laid: [Step]) -> Text {
  var path = ""
  for i, gap in stairway.gaps {
    if gap > 0 {
      path.add("M{point((laid[i].x + laid[i].end) / 2.0, @y(octaves(@scale, gap)))}h0")
    }
  }

  path
}

pub data Level { key octave: Int, y: F64, hertz: F64 }

// Lines to read the pitch by, a whole number of octaves apart. One is at the typical gap's pitch.
pub fn Sky.levels(self) -> List<Level> {
  stride = ((@highest - @lowest) / 4.0).ceil()
  (first, last) = ((@lowest / stride).ceil(), (@highest / stride).floor())
  List.filled_by(whole(last - first) + 1, i => {
    octave = (first + F64(i)) * stride
    Level { octave: whole(octave), y: @y(octave), hertz: F64(@scale.pitch) * octave.exp2() }
  })
}

fn whole(octaves: F64) -> Int { octaves.to_int() else panic("the sky is finite") }
