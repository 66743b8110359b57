// Names what a stairway sounds like, by rules of thumb about its gaps. It's a hint about what to
// listen for, and has no effect on the sound.
import ./scale { typical_gap }
import ./stairway { Gap, Stairway }

pub type Character =
  | knock
  | taps
  // These are the mean gaps in the first third of the stairway and in the last.
  | chirp(early: Int, late: Int)
  // The long silences, of which there may be none, take up `percent` of the span.
  | rattle(long_silences: Int, percent: Int)
  | tone(gap: Gap)
  | cycle(length: Int)
  | rustle

// With fewer gaps than this, any pattern could be luck.
const fewest_gaps = 5

pub fn character_of(stairway: Stairway) -> Character {
  // A rattle's figures are facts of the dates: how many gaps are at least four typical ones, and
  // their share of the span, rounded down.
  spec silences = stairway.gaps.filter(gap => gap >= 4 * typical_gap(stairway))
  claim if result is :rattle(count, percent) {
    count == silences.size and percent == 100 * silences.sum() / stairway.span
  }

  gaps = stairway.gaps.filter(gap => gap > 0)
  if gaps.is_empty() { return :knock }
  if gaps.size < fewest_gaps { return :taps }
  typical = typical_gap(stairway)
  if has_just_one_miss(gaps, typical) { return :tone(typical) }
  if chirp(gaps) is some(found) { return found }
  if come_in_bursts(gaps) {
    long = stairway.gaps.filter(gap => gap >= 4 * typical)
    return :rattle(long.size, 100 * long.sum() / stairway.span)
  }

  if cycle(gaps) is some(found) { return found }
  if 4 * gaps.count(gap => are_close(gap, typical)) >= 3 * gaps.size {
    :tone(typical)
  } else {
    :rustle
  }
}

// This is wide enough that calendar months count as steady, and so do evened gaps, which are
// rounded to a millisecond.
fn are_close(a: Int, b: Int) -> Bool { (a - b).abs() <= max(15 * max(a, b) / 100, 1) }

// A miss makes one gap twice as long, which near an end of a short list could pass for a trend.
fn has_just_one_miss(gaps: [Gap], typical: Gap) -> Bool {
  others = gaps.filter(gap => not are_close(gap, 2 * typical))
  others.size == gaps.size - 1 and are_close(others.min() else 0, others.max() else 0)
}

fn chirp(gaps: [Gap]) -> Character? {
  third = gaps.size.ceil_div(3)
  (early, late) = (gaps[..third].sum() / third, gaps[gaps.size - third..].sum() / third)
  if are_close(early, late) { return none }

  // A short list needs a nearly perfect trend, and a long one only has to beat chance.
  strength = if late > early { trend(gaps) } else { -trend(gaps) }
  needed = (2.5 / F64(gaps.size - 1).sqrt()).clamp(0.5, 0.9)
  if strength >= needed { :chirp(early, late) } else { none }
}

// Spearman's correlation of a gap's length with its place, from -1 for shrinking to 1 for growing.
fn trend(gaps: [Gap]) -> F64 {
  sorted = gaps.sorted()
  var both = 0.0, ranks = 0.0, places = 0.0
  for i, gap in gaps {
    // Both are doubled and measured from the middle, and equal gaps share a rank.
    (shorter, no_longer) =
      (sorted.partition_point(it => it < gap), sorted.partition_point(it => it <= gap))
    (rank, place) = (F64(shorter + no_longer - gaps.size), F64(2 * i + 1 - gaps.size))
    both += rank * place
    ranks += rank * rank
    places += place * place
  }

  if ranks == 0.0 { 0.0 } else { both / (ranks * places).sqrt() }
}

// For events that fall at random, the longest fifth of the gaps takes up about 52% of the span.
fn come_in_bursts(gaps: [Gap]) -> Bool {
  100 * gaps.sorted()[gaps.size - gaps.size / 5..].sum() / gaps.sum() >= 65
}

// Looks for a few unequal gaps that come round again and again, as a week's do.
fn cycle(gaps: [Gap]) -> Character? {
  for length in 1..=min(7, gaps.size / 3) {
    var repeats = 0, has_change_come_round = false
    for i in length..gaps.size {
      if not are_close(gaps[i], gaps[i - length]) { continue }
      repeats += 1

      // Steady gaps repeat at any length, so a change from one gap to the next has to repeat too.
      if is_change(gaps, i) and is_change(gaps, i - length) { has_change_come_round = true }
    }

    if 10 * repeats < 9 * (gaps.size - length) { continue }
    if length == 1 { return none }
    if has_change_come_round { return :cycle(length) }
  }

  none
}

fn is_change(gaps: [Gap], at: Int) -> Bool { at > 0 and not are_close(gaps[at], gaps[at - 1]) }
