// A blind test. The real stairway is behind one of three doors, and shuffles are behind the others.
// Someone who keeps finding it is hearing something in the order of the gaps.
import random
import ./clap { Clap }
import ./scale { Scale }
import ./sound { Sound, are_matched, outline }
import ./stairway { Stairway }

pub const door_count = 3

pub type Door = Int where 0 <= it < door_count

pub type Lineup { pub readonly stairways: List<Stairway>, pub readonly answer: Door }
  where stairways.size == door_count
  claim every stairway in @stairways { stairway.span == @stairways[0].span }

pub fn Lineup.draw(real: Stairway, seed: u32) -> Lineup? {
  claim (result is none) == real.has_equal_gaps()

  // The test is fair: just one door is right, and only the order of the gaps tells which.
  claim if result is some(drawn) {
    every door in 0..door_count {
      is_permutation(drawn.stairways[door].gaps, real.gaps)
        and (drawn.stairways[door].gaps == real.gaps) == (door == drawn.answer)
    }
  }

  if real.has_equal_gaps() { return none }
  var dice = random.new(seed)
  (first, second) = (real.shuffled(dice.below(1 << 30)), real.shuffled(dice.below(1 << 30)))
  match dice.below(door_count) {
    0 => Lineup { stairways: [real, first, second], answer: 0 }
    1 => Lineup { stairways: [first, real, second], answer: 1 }
    else => Lineup { stairways: [first, second, real], answer: 2 }
  }
}

pub fn Lineup.sounds(self, shared: Scale, clap: Clap) -> List<Sound> {
  // Each door plays its own stairway, at the one scale.
  claim result.size == door_count
  claim every door, sound in result { shared.places(@stairways[door], sound.delays) }

  // No door is given away by its clap, its loudness or its length.
  claim are_matched(result, clap, result[0].loudest)

  all_delays = @stairways.map(stairway => shared.delays(stairway))
  loudest =
    all_delays.flat_map(delays => outline(clap, delays, 1)).max() else panic("there are doors")
  all_delays.map(delays => Sound(clap, delays, loudest))
}

// The chance of getting at least this many rounds right by guessing.
pub fn luck(right: Int, rounds: Int) -> F64 {
  if right <= 0 { return 1.0 }
  if right > rounds { return 0.0 }
  hit = 1.0 / F64(door_count)
  hit * luck(right - 1, rounds - 1) + (1.0 - hit) * luck(right, rounds - 1)
}
