// Turns the events of a stretch into a stairway, with each at the start of its unit.
import ../rules/notes
import ../rules/stairway { Stairway }
import ./reading { Event }
import ./stretch { Stretch }
import ./unit { Unit }

// This many can take a second to rebuild, which happens at every key that's typed.
pub const most_events = 10_000

// A stairway, and the event that each of its steps stands for.
pub type Counted {
  pub readonly unit: Unit,
  pub readonly events: List<Event>,
  pub readonly stairway: Stairway,
}
  claim @stairway.step_count() == @events.size
  claim every i in 0..@events.size {
    @stairway.gaps[..i].sum() == @unit.start_of(@events[i]) - @unit.start_of(@events[0])
  }

// This is none if the stretch has no events, or too many. None is ever left out to make them fit.
pub fn count(events: [Event], stretch: Stretch, unit: Unit) -> Counted? {
  spec wanted = events.filter(event => stretch.holds(event))
  claim (result is not none) == (1 <= wanted.size <= most_events)
  claim if result is some(counted) {
    counted.unit == unit and is_permutation(counted.events, wanted)
  }

  // Those that land together stay in order of time.
  claim if result is some(counted) {
    every i in 1..counted.events.size {
      unit.start_of(counted.events[i - 1]) < unit.start_of(counted.events[i])
        or counted.events[i - 1].at <= counted.events[i].at
    }
  }

  // Whole and by the second, a list that has been read has a step just where each event happened.
  spec is_by_time = every i in 1..events.size { events[i - 1].at <= events[i].at }
  spec is_as_read = is_by_time and stretch.is_whole() and unit is :second
  claim if is_as_read and result is some(counted) {
    counted.events == events and every i in 0..events.size {
      counted.stairway.gaps[..i].sum() == events[i].at - events[0].at
    }
  }

  if not (1 <= stretch.count(events) <= most_events) { return none }
  held = events.filter(event => stretch.holds(event))

  // Between zones, the later of two events can have the earlier start.
  in_order = held.sorted_by(event => (unit.start_of(event), event.at))
  prove if is_as_read { in_order == events }
  stairway = Stairway.of(in_order.map(event => unit.start_of(event)))
  Counted { unit, events: in_order, stairway }
}

// How many different minutes, hours and so on have events.
pub fn Counted.filled_units(self) -> Int { 1 + @stairway.gaps.count(gap => gap > 0) }

// The unit to offer if the echo is long. It's the finest that would help.
pub fn Counted.offer(self) -> Unit? {
  claim (result is none)
    == (notes.is_brief(@stairway) or every unit: Unit { not @is_helped_by(unit) })
  claim if result is some(offered) {
    @is_helped_by(offered)
      and every unit: Unit { Int(unit) >= Int(offered) or not @is_helped_by(unit) }
  }

  if notes.is_brief(@stairway) { return none }
  Unit.all.first_where(unit => @is_helped_by(unit))
}

// A unit helps if it's coarser, and leaves an echo that's brief but isn't one knock.
fn Counted.is_helped_by(self, unit: Unit) -> Bool {
  if Int(unit) <= Int(@unit) { return false }
  coarser = count(@events, Stretch {}, unit) else panic("these events have a stairway")
  coarser.stairway.span > 0 and notes.is_brief(coarser.stairway)
}
