// Draws the outline of an echo as an SVG path, one unit across for each slice.

pub const half_height = 20.0

// Stairways are drawn against the same `loudest`, just as they're played.
pub fn path(levels: [Int], loudest: Int) -> Text {
  var bars = ""
  for slice, level in levels {
    if level == 0 { continue }

    // The square root follows the ear, which still hears an echo that's a tenth as strong.
    reach = half_height * (F64(level) / F64(loudest)).sqrt()
    bars.add("M{slice}.5,-{reach.to_fixed(1)}V{reach.to_fixed(1)}")
  }

  bars
}

expect path([400, 0, 100], 400) == "M0.5,-20.0V20.0M2.5,-10.0V10.0"
