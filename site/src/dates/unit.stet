// The units that events can be counted by. Each event moves back to the start of its own.
import ../rules/stairway { Instant }
import ./reading { Event }

// These go from the finest to the coarsest.
pub type Unit = second | minute | hour | day | week | month

const minute_ms = 60_000
const hour_ms = 60 * minute_ms
const day_ms = 24 * hour_ms

pub fn Unit.start_of(self, event: Event) -> Instant {
  // Times are only ever read to the second.
  claim if self is :second { result == event.at }

  // A minute or an hour starts when the event's own clock last showed a whole one.
  spec moved = event.at - result
  claim if self is :minute {
    0 <= moved < 60_000 and (event.ms_since_midnight - moved) % 60_000 == 0
  }

  claim if self is :hour {
    0 <= moved < 3_600_000 and (event.ms_since_midnight - moved) % 3_600_000 == 0
  }

  // The others go by the written date alone. Day number 4 is Monday, 5 January 1970.
  spec first_day = result / 86_400_000
  spec days_moved = event.day.day_number() - first_day
  claim if self is :day | :week | :month { result % 86_400_000 == 0 }
  claim if self is :day { days_moved == 0 }
  claim if self is :week { 0 <= days_moved < 7 and (first_day - 4) % 7 == 0 }
  claim if self is :month { days_moved == event.day.day - 1 }

  match self {
    :second => event.at
    :minute => event.at - event.ms_since_midnight.floor_mod(minute_ms)
    :hour => event.at - event.ms_since_midnight.floor_mod(hour_ms)
    :day => event.day.day_number() * day_ms
    :week => (event.day.day_number() + 1 - event.day.weekday()) * day_ms
    :month => (event.day.day_number() + 1 - event.day.day) * day_ms
  }
}
