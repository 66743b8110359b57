// The stairways that are built from the events, and how the listener is hearing them.
import ../rules/clap { synthesize }
import ../rules/comparison { Comparison, Kind }
import ../rules/hall { Hall }
import ../rules/notes { Note }
import ./source

pub live clap = synthesize()

pub var facing = Kind.yours
var seed = 1

// This is none while the page is choosing the scale.
pub var chosen_note: Note? = none

live stairway = source.counted?.stairway

pub live note: Note = @chosen_note else @stairway.map(yours => notes.best_for(yours)) else 0
pub live built = @stairway.map(yours => Hall(Comparison(yours, notes.pitch(@note), @seed), @clap))

// New dates are first heard as they happened, at the scale that suits them.
pub fn start_over() {
  @facing = :yours
  @chosen_note = none
}

task follow_dates {
  restart on source.text, source.unit, source.stretch

  start_over()
}

pub fn face(kind: Kind) { @facing = kind }

pub fn reshuffle() { @seed += 1 }

pub fn choose_note(chosen: Note?) { @chosen_note = chosen }
