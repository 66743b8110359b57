// Lays a stairway out as SVG paths. Across the picture is the events' time, which is also a step's
// distance and its echo's delay. Every step rises by the same height.
import ../rules/stairway { Stairway }

// The stairs run from `foot` to `head` across, and from `ground` up to `summit`.
pub data Frame { width: F64, height: F64, foot: F64, head: F64, ground: F64, summit: F64 }

pub const wide = Frame {
  width: 1000.0,
  height: 460.0,
  foot: 190.0,
  head: 890.0,
  ground: 420.0,
  summit: 235.0,
}

pub const narrow = Frame {
  width: 500.0,
  height: 440.0,
  foot: 112.0,
  head: 420.0,
  ground: 396.0,
  summit: 235.0,
}

// The far side of a step is drawn this much to the left of its near side, and this much above it.
pub const depth_x = 34.0
pub const depth_y = 17.0

// A step's riser stands at `x`, from `bottom` to `top`, and its tread goes on to `end`.
pub data Step { x: F64, end: F64, bottom: F64, top: F64 }

pub fn lay_out(stairway: Stairway, frame: Frame) -> List<Step> {
  places = stairway.offsets().map(offset => {
    frame.foot + (frame.head - frame.foot) * F64(offset) / F64(max(stairway.span, 1))
  })

  rise = (frame.ground - frame.summit) / F64(places.size)
  List.filled_by(places.size, i => Step {
    x: places[i],
    end: places.get(i + 1) else frame.width + depth_x,
    bottom: frame.ground - rise * F64(i),
    top: frame.ground - rise * F64(i + 1),
  })
}

// This allows for a wide font, at the size that stage.css gives the dates on a phone.
const letter_width = 11.0
const edge_margin = 12.0

// Where the first date starts, and where the last one ends. They stand under the stairway's ends if
// there's room, and otherwise at the picture's edges.
pub fn Frame.date_places(self, first: Str, last: Str) -> (F64, F64) {
  has_room = letter_width * F64(first.size + last.size) <= @head - @foot
  if has_room { (@foot, @head) } else { (edge_margin, @width - edge_margin) }
}

pub fn point(x: F64, y: F64) -> Text { "{x.to_fixed(1)},{y.to_fixed(1)}" }

fn far(x: F64, y: F64) -> Text { point(x - depth_x, y - depth_y) }

// The side of the stairway that faces the viewer.
pub fn wall(steps: [Step], frame: Frame) -> Text {
  edge = steps.map(step => "L{point(step.x, step.top)}L{point(step.end, step.top)}").join("")
  "M{point(frame.foot, frame.ground)}{edge}L{point(frame.width + depth_x, frame.ground)}Z"
}

// A line down the wall from each step, so that the gaps can be seen side by side.
pub fn joints(steps: [Step], frame: Frame) -> Text {
  steps.map(step => "M{point(step.x, step.top)}V{frame.ground}").join("")
}

pub fn risers(steps: [Step]) -> Text {
  steps.map(step => face(step.x, step.bottom, step.x, step.top)).join("")
}

pub fn treads(steps: [Step]) -> Text {
  steps.map(step => face(step.x, step.top, step.end, step.top)).join("")
}

// The surface that runs back from an edge on the near side.
fn face(x1: F64, y1: F64, x2: F64, y2: F64) -> Text {
  "M{point(x1, y1)}L{point(x2, y2)}L{far(x2, y2)}L{far(x1, y1)}Z"
}
