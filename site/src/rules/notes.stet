// The page and the slider choose among the piano's notes, which gives a pitch a name.
import ./scale { Pitch, Scale, typical_gap }
import ./stairway { Stairway }

// Semitones above the piano's lowest key, which is A0. The highest here is A7.
pub type Note = Int where 0 <= it <= highest

pub const highest = 84

const names = ["C", "C♯", "D", "D♯", "E", "F", "F♯", "G", "G♯", "A", "A♯", "B"]

pub fn name(note: Note) -> Text {
  above_c0 = note + 9
  "{names[above_c0 % 12]}{above_c0 / 12}"
}

pub fn pitch(note: Note) -> Pitch {
  hertz = 27.5 * (F64(note) / 12.0).exp2()
  hertz.round().to_int() else panic("every note has a finite pitch")
}

// The note that's nearest in hertz, or the lower of two.
pub fn nearest(hertz: Pitch) -> Note {
  claim every other: Note {
    (pitch(result) - hertz).abs() <= (pitch(other) - hertz).abs()
  }

  claim every lower in 0..result { (pitch(result) - hertz).abs() < (pitch(lower) - hertz).abs() }

  var best: Note = 0
  for note in 1..=highest {
    invariant every seen in 0..note { (pitch(best) - hertz).abs() <= (pitch(seen) - hertz).abs() }

    if (pitch(note) - hertz).abs() < (pitch(best) - hertz).abs() { best = note }
  }

  best
}

// From A2 to A6, a small speaker plays a note well and it isn't shrill.
const lowest_choice = 24
const highest_choice = 72

// An echo of about this length is heard as one answer, and is long enough to have a shape.
const comfortable_seconds = 0.5

// The lowest note, and so the most detail, that keeps the echo to a comfortable length.
pub fn best_for(stairway: Stairway) -> Note {
  gap = typical_gap(stairway)
  for note in lowest_choice..highest_choice {
    scale = Scale { typical_gap: gap, pitch: pitch(note) }
    if scale.seconds(stairway.span) <= comfortable_seconds { return note }
  }

  highest_choice
}

const longest_brief_seconds = 3.0

// Whether first to last is soon over, at the page's own choice of note.
pub fn is_brief(stairway: Stairway) -> Bool {
  scale = Scale { typical_gap: typical_gap(stairway), pitch: pitch(best_for(stairway)) }
  scale.seconds(stairway.span) <= longest_brief_seconds
}
