// A stairway has one step for each event. It's kept as the gaps between its steps, in milliseconds
// of the events' own time.
import random
import time

// The calendar begins on a Saturday, so its first week begins five days before it does.
const earliest = time.min_millis - 5 * 86_400_000

// When an event happened, or is counted from, in milliseconds since 1970.
pub type Instant = Int where earliest <= it <= time.max_millis

pub const longest_span = time.max_millis - earliest

pub type Gap = Int where 0 <= it <= longest_span

// Simultaneous events have a gap of zero, and each of them still has its own step.
pub type Stairway { pub readonly gaps: List<Gap>, pub readonly span: Gap }
  claim @span == @gaps.sum()

pub fn Stairway.of(instants: [Instant]) -> Stairway {
  require not instants.is_empty()
  proved require every i in 1..instants.size { instants[i - 1] <= instants[i] }
  claim result.step_count() == instants.size
  claim every i in 0..instants.size { result.gaps[..i].sum() == instants[i] - instants[0] }

  var gaps = List<Gap>()
  for i in 1..instants.size { gaps.push(instants[i] - instants[i - 1]) }
  Stairway { gaps, span: instants[instants.size - 1] - instants[0] }
}

pub fn Stairway.step_count(self) -> Int { @gaps.size + 1 }

// How far each step is from the first.
pub fn Stairway.offsets(self) -> List<Gap> {
  claim result.size == @step_count()
  claim every i in 0..result.size { result[i] == @gaps[..i].sum() }

  var offsets: List<Gap> = [0], reached = 0
  for gap in @gaps {
    reached += gap
    offsets.push(reached)
  }

  offsets
}

// Where the longest gap is, and how long.
pub fn Stairway.longest_gap(self) -> (Int, Gap)? {
  longest = try @gaps.max()
  (try @gaps.find(longest), longest)
}

// The same steps over the same span, spaced as evenly as whole milliseconds allow.
pub fn Stairway.evened(self) -> Stairway {
  claim result.step_count() == @step_count() and result.span == @span
  claim every a in result.gaps {
    every b in result.gaps { a - b <= 1 }
  }

  // The rounding doesn't build up: each step is less than a millisecond short of its even place.
  claim every i in 1..=@gaps.size {
    0 <= i * @span - result.gaps[..i].sum() * @gaps.size < @gaps.size
  }

  if @gaps.is_empty() { return self }
  (share, spare) = (@span / @gaps.size, @span % @gaps.size)

  // `owed` is how far the latest step is short of its place, in parts of a millisecond.
  var gaps = List<Gap>(), owed = 0
  for i in 0..@gaps.size {
    invariant 0 <= owed < @gaps.size and gaps.sum() * @gaps.size + owed == i * @span

    owed += spare
    if owed < @gaps.size {
      gaps.push(share)
    } else {
      gaps.push(share + 1)
      owed -= @gaps.size
    }
  }

  Stairway { gaps, span: @span }
}

// Whether the gaps make the same stairway in any order.
pub fn Stairway.has_equal_gaps(self) -> Bool {
  claim result == every a in @gaps {
    every b in @gaps { a == b }
  }

  @gaps.all(gap => gap == @gaps[0])
}

// The same gaps, in another order that the seed picks.
pub fn Stairway.shuffled(self, seed: Int) -> Stairway {
  claim is_permutation(result.gaps, @gaps)
  claim (result.gaps == @gaps) == @has_equal_gaps()
  claim result.step_count() == @step_count() and result.span == @span

  if @has_equal_gaps() { return self }

  // If any two gaps differ, then so do at least half of the shuffles.
  var gaps = copy @gaps, dice = random.new(seed)
  while gaps == @gaps { dice.shuffle(edit gaps) }
  Stairway { gaps, span: @span }
}
