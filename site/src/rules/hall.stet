// A comparison that's ready to be heard, with one loudness for all of its stairways.
import ./clap { Clap }
import ./comparison { Comparison, Kind }
import ./sound { Sound, outline }

const outline_slices = 280

pub type Hall {
  pub readonly comparison: Comparison,
  pub readonly loudest: Int,
  clap: Clap,
  outlines: List<List<Int>>,
}

pub fn Hall.new(comparison: Comparison, clap: Clap) -> Hall {
  claim result.comparison == comparison

  outlines = Kind.all.map(kind => outline(clap, comparison.delays(kind), outline_slices))
  loudest = outlines.flat_map(levels => levels).max() else panic("an outline has slices")
  Hall { comparison, loudest, clap, outlines }
}

pub fn Hall.sound(self, kind: Kind) -> Sound {
  // Each stairway is played with its own delays, and with the clap and loudness of the others.
  claim result.delays == @comparison.delays(kind)
  claim result.clap == @clap and result.loudest == @loudest

  Sound { clap: @clap, delays: @comparison.delays(kind), loudest: @loudest }
}

pub fn Hall.outline(self, kind: Kind) -> [Int] { @outlines[Int(kind)] }
