// The listener's stairway and the two that it's compared with. There's one scale for all three,
// and it always comes from the listener's own gaps.
import ./scale { Pitch, Scale, are_in_order, is_audible, typical_gap }
import ./stairway { Stairway }

pub table Kind | label: Str {
  yours        | "As it happened"
  evened       | "Evened"
  shuffled     | "Shuffled"
}

pub type Comparison {
  pub readonly yours: Stairway,
  pub readonly evened: Stairway,
  pub readonly shuffled: Stairway,
  pub readonly scale: Scale,
}
  claim @evened.step_count() == @yours.step_count() and @evened.span == @yours.span
  claim is_permutation(@shuffled.gaps, @yours.gaps) and @shuffled.span == @yours.span
  claim (@shuffled.gaps == @yours.gaps) == @yours.has_equal_gaps()
  claim every a in @evened.gaps {
    every b in @evened.gaps { a - b <= 1 }
  }
  claim every i in 1..=@yours.gaps.size {
    0 <= i * @yours.span - @evened.gaps[..i].sum() * @yours.gaps.size < @yours.gaps.size
  }
  claim @scale.typical_gap == typical_gap(@yours)

pub fn Comparison.new(yours: Stairway, pitch: Pitch, seed: Int) -> Comparison {
  claim result.yours == yours
  claim result.scale == Scale { typical_gap: typical_gap(yours), pitch }

  scale = Scale { typical_gap: typical_gap(yours), pitch }
  Comparison { yours, evened: yours.evened(), shuffled: yours.shuffled(seed), scale }
}

pub fn Comparison.stairway(self, kind: Kind) -> read Stairway {
  claim if kind is :yours { result == @yours }
  claim if kind is :evened { result == @evened }
  claim if kind is :shuffled { result == @shuffled }

  match kind {
    :yours => @yours
    :evened => @evened
    :shuffled => @shuffled
  }
}

// When each step's echo comes back, in ticks after the first.
pub fn Comparison.delays(self, kind: Kind) -> List<Int> {
  spec gaps = @stairway(kind).gaps
  claim never panics
  claim result.size == @yours.step_count()
  claim every i in 0..result.size {
    result[i] == gaps[..i].sum() * scale.ticks_per_second / (@scale.typical_gap * @scale.pitch)
  }

  // No stairway seems slower or faster than another: they all start and end together.
  claim result[0] == 0
  claim result[result.size - 1]
    == @yours.span * scale.ticks_per_second / (@scale.typical_gap * @scale.pitch)

  // The listener's typical gap is heard as a pitch, in their own order and in the shuffled one.
  claim @scale.places(@stairway(kind), result)
  claim if kind is not :evened and @yours.span > 0 {
    any i, gap in gaps {
      gap == typical_gap(@yours) and is_audible(result[i + 1] - result[i])
    }
  }

  // A later step never answers before an earlier one.
  claim are_in_order(result)

  // Unless every event is at one instant, some gap is the typical one.
  prove if @yours.span > 0 {
    any gap in @yours.gaps { gap > 0 }
  }

  prove if @yours.span > 0 { @yours.gaps.has(@scale.typical_gap) }
  prove if @yours.span > 0 { @shuffled.gaps.has(@scale.typical_gap) }
  @scale.delays(@stairway(kind))
}
