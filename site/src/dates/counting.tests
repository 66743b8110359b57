import time { Date }
import ../support/samples { my_notes }
import ./reading { Choices, read_text }

fn counted_by(text: Str, unit: Unit) -> Counted {
  count(read_text(text, Choices {}).events, Stretch {}, unit) else panic("it has a stairway")
}

// How far each step is from the first.
fn steps_by(text: Str, unit: Unit) -> List<Duration> {
  counted_by(text, unit).stairway.offsets().map(offset => Duration.from_ms(offset))
}

test "each event moves back to the start of its unit, and none is dropped" {
  expect steps_by(my_notes, :second)[..3] == [0s, 20s, 70s]
  expect steps_by(my_notes, :minute)[..5] == [0m, 0m, 1m, 62h + 59m, 63h]
  expect steps_by(my_notes, :hour) == [0h, 0h, 0h, 62h, 63h, 153h, 166h, 723h]
  expect steps_by(my_notes, :day) == [0, 0, 0, 2, 3, 6, 7, 30].map(days => 24h * days)
  expect steps_by(my_notes, :week) == [0, 0, 0, 0, 0, 0, 7, 28].map(days => 24h * days)
  expect steps_by(my_notes, :month) == [0, 0, 0, 0, 0, 0, 0, 31].map(days => 24h * days)
}

test "by the hour, the written time is cut down and its zone still applies" {
  expect steps_by("2026-03-04 14:45:00 +05:30\n2026-03-04T10:10:00Z", :hour) == [0m, 90m]
}

test "a Unix time is on its day in UTC" {
  // These are the last second of 3 March 2026, and the first of the next day.
  expect steps_by("1772582399\n1772582400000\n2026-03-04", :day) == [0h, 24h, 24h]
}

test "a unit can start before the calendar does, though an event can't" {
  expect steps_by("0000-01-01\n0000-01-03", :week) == [0h, 24h * 7]
  expect steps_by("0000-01-01 05:45:00 +05:30\n0000-01-01 00:20", :hour) == [0m, 30m]
  expect read_text("0000-01-01 05:15:00 +05:30", Choices {}).events.is_empty()
}

test "a unit is offered only past 3 seconds, and only if it takes 3 or less" {
  // At A6, 3 seconds hold 5,280 typical gaps. That's 88 minutes of seconds, or 88 hours of minutes.
  seconds = "2026-03-02 00:00:00\n2026-03-02 00:00:01\n2026-03-02 00:00:02"
  expect counted_by("{seconds}\n2026-03-02 01:28:00", :second).offer() is none
  expect counted_by("{seconds}\n2026-03-02 01:28:01", :second).offer() == Unit.minute

  minutes = "{seconds}\n2026-03-02 00:01\n2026-03-02 00:02"
  expect counted_by("{minutes}\n2026-03-05 16:00", :second).offer() == Unit.minute
  expect counted_by("{minutes}\n2026-03-05 16:01", :second).offer() == Unit.hour
}

test "no unit is offered if every one is too long" {
  for unit in Unit.all {
    counted = counted_by("1026-01-01\n2026-01-01\n2026-02-01\n2026-03-01", unit)
    expect not notes.is_brief(counted.stairway) and counted.offer() is none
  }
}

test "a unit doesn't help if it's no coarser, or if it would be one knock" {
  counted = counted_by("2026-03-02\n2026-03-09", :day)
  expect Unit.all.filter(unit => counted.is_helped_by(unit)) == [Unit.week]
}

type Days = Int where 0 <= it < 10
type QuarterHours = Int where -48 <= it <= 56

// These are only days apart, so that they often share a unit, or swap places between zones.
data ZonedTime {
  days: Days,
  hour: time.Hour,
  minute: time.MinuteOrSecond,
  second: time.MinuteOrSecond,
  zone: QuarterHours,
}

fn ZonedTime.day(self, first: Date) -> Date { Date.from_day_number(first.day_number() + @days) }

// Writes the start of its unit, as someone would who was counting by hand.
fn ZonedTime.cut_down(self, first: Date, unit: Unit) -> Text {
  (day, east) = (@day(first), (@zone * 15).abs())
  zone = "{if @zone < 0 { "-" } else { "+" }}{(east / 60).zero_pad(2)}:{(east % 60).zero_pad(2)}"
  match unit {
    :second => "{day} {@hour}:{@minute.zero_pad(2)}:{@second.zero_pad(2)} {zone}"
    :minute => "{day} {@hour}:{@minute.zero_pad(2)}:00 {zone}"
    :hour => "{day} {@hour}:00:00 {zone}"
    :day => "{day}"
    :week => "{day.monday()}"
    :month => "{day.year_month()}"
  }
}

test "a list is counted as if its lines had been cut down by hand" (
  zoned_times: List<ZonedTime>,
  unit: Unit,
) {
  first = each(Date { year: 1969, month: 12, day: 27 }, Date { year: 2024, month: 2, day: 24 })
  given = read_text(zoned_times.map(it => it.cut_down(first, :second)).join("\n"), Choices {})
  by_hand = read_text(zoned_times.map(it => it.cut_down(first, unit)).join("\n"), Choices {})
  expect by_hand.events.size == zoned_times.size
  counted = count(given.events, Stretch {}, unit)
  expect (counted?.filled_units() else 0) == Set.of(by_hand.events.map(event => event.at)).size
  expect (counted?.stairway.offsets().map(it => Int(it)) else [])
    == by_hand.events.map(event => event.at - by_hand.events[0].at)
}
