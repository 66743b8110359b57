// Where the clap has got to. It reaches each step at the moment when that step's echo is heard.
import ../rules/sound { pause_seconds }
import ./steps { Frame, Step, depth_x, depth_y, point }

// `elapsed` is the seconds since the clap, and `duration` those from the first echo to the last.
pub data Wave { frame: Frame, elapsed: F64, duration: F64 }

// How long a ripple, or the glow of the stairs, takes to fade.
pub const fade_seconds = 0.8

fn Wave.arrival(self, x: F64) -> F64 {
  pause_seconds + @duration * (x - @frame.foot) / (@frame.head - @frame.foot)
}

// The steps up to this far across the picture have answered.
pub fn Wave.front(self) -> F64 {
  if @elapsed < pause_seconds { return 0.0 }
  if @elapsed >= @arrival(@frame.head) { return @frame.head }
  @frame.foot + (@frame.head - @frame.foot) * (@elapsed - pause_seconds) / @duration
}

pub fn Wave.glow(self) -> F64 {
  (1.0 - (@elapsed - @arrival(@frame.head)) / fade_seconds).clamp(0.0, 1.0)
}

pub data Ripple { key step: Int, path: Text, opacity: F64 }

const most_ripples = 40
const ripple_reach = 190.0

// The echoes on their way back. A long stairway shows only some, or they'd fill the sky.
pub fn Wave.ripples(self, laid: [Step]) -> List<Ripple> {
  stride = laid.size.ceil_div(most_ripples)
  var ripples = List<Ripple>()
  for i, step in laid {
    age = (@elapsed - @arrival(step.x)) / fade_seconds
    if i % stride != 0 or not (0.0 <= age < 1.0) { continue }
    path = arc(step.x - depth_x / 2.0, step.top - depth_y / 2.0, -ripple_reach * age.sqrt())
    ripples.push(Ripple { step: i, path, opacity: (1.0 - age) * (1.0 - age) })
  }

  ripples
}

// The clap itself, while it crosses from the listener's hands to the first step.
pub fn Wave.outgoing(self, hands_x: F64, hands_y: F64) -> Text? {
  if @elapsed >= pause_seconds { return none }
  reach = (@frame.foot - hands_x) * @elapsed / pause_seconds
  [1.0, 0.8, 0.6].map(share => arc(hands_x, hands_y, reach * share)).join("")
}

// Part of a circle round a point, on its right, or on its left if the radius is negative.
fn arc(x: F64, y: F64, radius: F64) -> Text {
  size = radius.abs()
  (from, to) = (point(x + 0.8 * radius, y - 0.6 * size), point(x + 0.99 * radius, y + 0.14 * size))
  "M{from}A{point(size, size)} 0 0 {if radius > 0.0 { 1 } else { 0 }} {to}"
}
