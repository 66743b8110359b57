// The stairways that are built from the events, and which of them the listener is facing.
import ../rules/clap { synthesize }
import ../rules/comparison { Comparison, Kind }
import ../rules/hall { Hall }
import ../rules/notes
import ./source

live clap = synthesize()

pub var facing = Kind.yours
var seed = 1

live stairway = source.found.stairway()

pub live built = @stairway.map(yours => {
  Hall(Comparison(yours, notes.pitch(notes.best_for(yours)), @seed), @clap)
})

// New dates are always shown as they happened, and never under the last list's shuffle.
task face_new_dates {
  restart on source.text

  @facing = :yours
}

pub fn face(kind: Kind) { @facing = kind }

pub fn reshuffle() { @seed += 1 }
