// The stairways that are built from the events, and how the listener is hearing them.
import ../rules/clap { synthesize }
import ../rules/comparison { Comparison, Kind }
import ../rules/hall { Hall }
import ../rules/length { Length }
import ../rules/notes { Note }
import ../rules/scale { Pitch }
import ../rules/stairway { Stairway }
import ./source

pub live clap = synthesize()

pub var facing = Kind.yours
var seed = 1

// What sets the scale.
pub type Setting = page | note(Note) | length(Length)

pub var setting = Setting.page

// What's in the length's field, and what was there when it was last entered. Neither need be a
// length.
pub var typed_length = ""
pub var entered_length = ""
pub live is_length_changed = @typed_length != @entered_length

live stairway = source.counted?.stairway

live pitch: Pitch = @stairway.map(yours => @setting.pitch_for(yours)) else scale.lowest_pitch
pub live built = @stairway.map(yours => Hall(Comparison(yours, @pitch, @seed), @clap))

fn Setting.pitch_for(self, yours: Stairway) -> Pitch {
  match self {
    :page => notes.pitch(notes.best_for(yours))
    :note(chosen) => notes.pitch(chosen)
    :length(asked) => length.fit(yours, asked).pitch
  }
}

// New dates are first heard as they happened, at the scale that suits them.
pub fn start_over() {
  @facing = :yours
  choose_note(none)
}

task follow_dates {
  restart on source.text, source.unit, source.stretch

  start_over()
}

pub fn face(kind: Kind) { @facing = kind }

pub fn reshuffle() { @seed += 1 }

// With none, the page chooses.
pub fn choose_note(chosen: Note?) {
  @setting = if chosen is some(note) { :note(note) } else { :page }
  (@typed_length, @entered_length) = ("", "")
}

pub fn type_length(typed: Str) { @typed_length = typed }

// Returns false if what's in the field wasn't taken.
pub fn enter_length() -> Bool {
  if @typed_length.is_blank() and not @entered_length.is_blank() {
    choose_note(none)
    return true
  }

  @entered_length = @typed_length
  asked = length.parse(@typed_length) else return false
  @setting = :length(asked)
  true
}
