import random
import ./stairway { Instant }

fn stairway_with(gaps: [Int]) -> Stairway {
  var instants: List<Instant> = [0], reached = 0
  for gap in gaps {
    reached += gap
    instants.push(reached)
  }

  Stairway.of(instants)
}

fn heard(gaps: [Int]) -> Character { character_of(stairway_with(gaps)) }

fn repeated(gaps: [Int], times: Int) -> List<Int> {
  List.filled_by(gaps.size * times, i => gaps[i % gaps.size])
}

test "too few gaps make no pattern" {
  expect heard([]) == :knock and heard([0, 0]) == :knock
  expect heard([5, 0, 5, 5, 5]) == :taps
}

test "steady events are a tone, even in calendar months, in pairs, or with one missed" {
  expect heard([31, 28, 31, 30, 31, 30, 31, 31, 30, 31, 30, 31]) == :tone(31)
  expect heard(repeated([7, 0], 10)) == :tone(7)
  expect heard([7, 7, 7, 14, 7, 7, 7, 7]) == :tone(7)
}

test "a trend is a chirp, either way" {
  expect heard([90, 70, 60, 40, 30, 10]) == :chirp(80, 20)
  expect heard([10, 30, 40, 60, 70, 90]) == :chirp(20, 80)
}

test "a drift too small to hear is still a tone" {
  expect heard([100, 101, 102, 103, 104, 105]) == :tone(103)
}

test "bursts are a rattle, though the gaps within them are steady" {
  expect heard(repeated([1, 1, 1, 1, 46], 4)) == :rattle(4, 92)
}

test "weekdays are a cycle of five" { expect heard(repeated([1, 1, 1, 1, 3], 8)) == :cycle(5) }

test "shuffling takes the chirp out of a trend" {
  rising = stairway_with(List.filled_by(60, i => 200 - 3 * i))
  for seed in 0..50 { expect character_of(rising.shuffled(seed)) == :rustle }
}

test "events at random are a rustle" {
  var dice = random.new(7)
  for _ in 0..20 {
    gaps = List.filled_by(200, _ => (-1000.0 * (1.0 - dice.float()).ln()).to_int() else 0)
    expect heard(gaps) == :rustle
  }
}

type ManyGaps = Int where fewest_gaps <= it <= 400

test "an evened stairway is steady, however short its gaps" (count: ManyGaps, seconds: u8) {
  lopsided = stairway_with(List.filled(count - 1, 0) + [1000 * (Int(seconds) + 1)])
  expect character_of(lopsided.evened()) is :tone(_)
}

// The gaps that are left when the event after gap number `at` is missed.
fn with_a_miss(gaps: [Int], at: Int) -> List<Int> {
  gaps[..at].list() + [gaps[at] + gaps[at + 1]] + gaps[at + 2..].list()
}

const calendar = [31, 28, 31, 30, 31, 30, 31, 31, 30, 31, 30, 31]

test "steady events are a tone wherever one is missed, even if they wobble or drift" (seed: Int) {
  var dice = random.new(seed)
  (count, start) = (fewest_gaps + 1 + dice.below(30), dice.below(12))
  for gaps in [
    List.filled(count, 7),
    List.filled_by(count, i => calendar[(start + i) % 12]),
    List.filled_by(count, _ => 1000 + dice.below(100)),
    List.filled_by(count, i => 1000 + i),
  ] {
    for at in 0..count - 1 { expect heard(with_a_miss(gaps, at)) is :tone(_) }
  }
}

type OddGap = Int where 1 <= it <= 40

test "something that happens once doesn't come round" (first: OddGap, second: OddGap, count: u8) {
  if first == second { return }
  steady = List.filled(count % 60, 7)
  for at in 0..=steady.size {
    expect heard(steady[..at].list() + [first, second] + steady[at..].list()) is not :cycle(_)
  }
}

test "one event that's a little late makes no buzz" { expect heard([7, 7, 8, 6, 7, 7]) == :tone(7) }

test "gaps that do come round are a buzz, even if they're slight or one event is missed" {
  pattern = each(
    [30, 40].list(),
    [7, 14].list(),
    [7, 7, 14].list(),
    [87, 100, 115].list(),
    [7, 7, 7, 7, 7, 14].list(),
  )
  for times in 4..30 {
    expect heard(repeated(pattern, times)) == :cycle(pattern.size)
  }

  expect heard(with_a_miss(repeated(pattern, 40), 9)) == :cycle(pattern.size)
}
