// A comparison that's ready to be heard, with one loudness for all of its stairways.
import ./clap { Clap }
import ./comparison { Comparison, Kind }
import ./sound { Sound, are_matched, outline }

const outline_slices = 280

pub type Hall {
  pub readonly comparison: Comparison,
  pub readonly loudest: Int,
  clap: Clap,
  sounds: List<Sound>,
  outlines: List<List<Int>>,
}
  claim @sounds.size == Kind.all.size and are_matched(@sounds, @clap, @loudest)
  claim every kind: Kind {
    @comparison.scale.places(@comparison.stairway(kind), @sounds[Int(kind)].delays)
  }

pub fn Hall.new(comparison: Comparison, clap: Clap) -> Hall {
  claim result.comparison == comparison and result.clap == clap

  all_delays = Kind.all.map(kind => comparison.delays(kind))
  outlines = all_delays.map(delays => outline(clap, delays, outline_slices))
  loudest = outlines.flat_map(levels => levels).max() else panic("an outline has slices")
  sounds = all_delays.map(delays => Sound(clap, delays, loudest))
  Hall { comparison, loudest, clap, sounds, outlines }
}

pub fn Hall.sound(self, kind: Kind) -> Sound {
  // Each stairway is played with its own delays, and with the clap and loudness of the others.
  claim result.delays == @comparison.delays(kind)
  claim result.clap == @clap and result.loudest == @loudest

  @sounds[Int(kind)]
}

pub fn Hall.outline(self, kind: Kind) -> [Int] { @outlines[Int(kind)] }
