// A date as someone wrote it. It may not exist, and its day and month may be the other way round.
import time { Date }
import ../rules/stairway { Instant }
import ./clock { WallClock }

pub type Precision = year | month | day

// How to read a date such as 3/4/2021.
pub type Order = day_first | month_first

// A date that's `is_ambiguous` has its first number in `day` and its second in `month`.
pub data Written {
  year: Int,
  month: Int = 1,
  day: Int = 1,
  precision: Precision = :day,
  is_ambiguous: Bool = false,
  has_short_year: Bool = false,
  clock: WallClock? = none,
}

// `start` and `end` are where the date is in its line, in bytes.
pub data Found { date: Written, start: Int, end: Int }

// Only a date with a day can have a time.
pub fn Written.lacks_time(self) -> Bool { @precision is :day and @clock is none }

// Four digits outside these years are more likely part of a code than a year.
pub fn Written.is_recent(self) -> Bool { 1900 <= @year <= 2099 }

pub fn Written.in_order(self, order: Order) -> Written {
  if not @is_ambiguous or order is :day_first { return self }
  Written { ..self, day: @month, month: @day }
}

// This is none if the calendar has no such date.
pub fn Written.date(self) -> Date? { Date.of(@year, @month, @day) }

pub fn Written.ms_since_midnight(self) -> Int { @clock?.time.ms_since_midnight() else 0 }

// This is also none if its zone takes it off the calendar. A time with no zone is taken as it's
// written, so every day is 24 hours long.
pub fn Written.instant(self) -> Instant? {
  midnight = (try @date()).start_of_day().ms()
  at = midnight + @ms_since_midnight() - (@clock?.zone_minutes else 0) * 60_000
  if at < time.min_millis { none } else { Instant.of(at) }
}

// Spells out a date that exists, so that the listener can see how it was understood.
pub fn Written.text(self) -> Text {
  month = time.month_names[@month - 1].first_bytes(3)
  date = match @precision {
    :year => "{@year}"
    :month => "{month} {@year}"
    :day => "{@day} {month} {@year}"
  }

  clock = @clock else return date
  seconds = if clock.time.second == 0 { "" } else { ":{clock.time.second.zero_pad(2)}" }
  "{date}, {clock.time.hour.zero_pad(2)}:{clock.time.minute.zero_pad(2)}{seconds}"
}

pub fn in_utc(moment: Moment) -> Written {
  date = time.date(moment)
  clock = WallClock { time: time.TimeOfDay { ..time.time_of_day(moment), ms: 0 } }
  Written { year: date.year, month: date.month, day: date.day, clock }
}
