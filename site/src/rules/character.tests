import random
import ./stairway { Instant }

fn stairway_with(gaps: [Int]) -> Stairway {
  var instants: List<Instant> = [0], reached = 0
  for gap in gaps {
    reached += gap
    instants.push(reached)
  }

  Stairway.of(instants)
}

fn heard(gaps: [Int]) -> Character { character_of(stairway_with(gaps)) }

fn repeated(gaps: [Int], times: Int) -> List<Int> {
  List.filled_by(gaps.size * times, i => gaps[i % gaps.size])
}

test "too few gaps make no pattern" {
  expect heard([]) == :knock and heard([0, 0]) == :knock
  expect heard([5, 0, 5, 5, 5]) == :taps
}

test "steady events are a tone, even in calendar months, in pairs, or with one missed" {
  expect heard([31, 28, 31, 30, 31, 30, 31, 31, 30, 31, 30, 31]) == :tone(31)
  expect heard(repeated([7, 0], 10)) == :tone(7)
  expect heard([7, 7, 7, 14, 7, 7, 7, 7]) == :tone(7)
}

test "a trend is a chirp, either way" {
  expect heard([90, 70, 60, 40, 30, 10]) == :chirp(80, 20)
  expect heard([10, 30, 40, 60, 70, 90]) == :chirp(20, 80)
}

test "a drift too small to hear is still a tone" {
  expect heard([100, 101, 102, 103, 104, 105]) == :tone(103)
}

test "bursts are a rattle, though the gaps within them are steady" {
  expect heard(repeated([1, 1, 1, 1, 46], 4)) == :rattle(4, 92)
}

test "weekdays are a cycle of five" { expect heard(repeated([1, 1, 1, 1, 3], 8)) == :cycle(5) }

test "shuffling takes the chirp out of a trend" {
  rising = stairway_with(List.filled_by(60, i => 200 - 3 * i))
  for seed in 0..50 { expect character_of(rising.shuffled(seed)) == :rustle }
}

test "events at random are a rustle" {
  var dice = random.new(7)
  for _ in 0..20 {
    gaps = List.filled_by(200, _ => (-1000.0 * (1.0 - dice.float()).ln()).to_int() else 0)
    expect heard(gaps) == :rustle
  }
}

type ManyGaps = Int where fewest_gaps <= it <= 400

test "an evened stairway is steady, however short its gaps" (count: ManyGaps, seconds: u8) {
  lopsided = stairway_with(List.filled(count - 1, 0) + [1000 * (Int(seconds) + 1)])
  expect character_of(lopsided.evened()) is :tone(_)
}
