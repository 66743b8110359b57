// One date with its time is one event, at the time that's written. These tests start from the
// instant, write it out as a person or a program would, and expect to get it back.
import time { Date, TimeOfDay }
import ./reading { Choices, read_text }

type Day = Date where it.year >= 1000

// A day with a four-digit year, in the forms that can't be read two ways.
type DayForm = iso | dotted | day_then_month | dashed | month_then_day

fn day_text(day: Day, form: DayForm) -> Text {
  month = time.month_names[day.month - 1]
  match form {
    :iso => "{day}"
    :dotted => "{day}".replace("-", ".")
    :day_then_month => "{day.day} {month} {day.year}"
    :dashed => "{day.day}-{month.first_bytes(3)}-{day.year}"
    :month_then_day => "{month.first_bytes(3)} {day.day}, {day.year}"
  }
}

table Halves      | morning: Str | evening: Str {
  bare            | "am"         | "pm"
  capitals        | "AM"         | "PM"
  dotted          | "a.m."       | "p.m."
  dotted_capitals | "A.M."       | "P.M."
  no_last_dot     | "a.m"        | "p.m"
  mixed           | "A.m"        | "p.M"
}

table Gap | written: Str {
  nothing | ""
  space   | " "
  narrow  | "\u{202f}"
}

type Dial = twenty_four_hours | twelve_hours(gap: Gap, halves: Halves)

// Writes the hour, then `rest`, and then the half of the day if the dial needs it.
fn time_text(hour: Int, rest: Str, dial: Dial) -> Text {
  :twelve_hours(gap, halves) = dial else return "{hour.zero_pad(2)}{rest}"
  half = if hour < 12 { halves.morning } else { halves.evening }
  "{(hour + 11) % 12 + 1}{rest}{gap.written}{half}"
}

// The instant and the note of each event, on a line that leaves nothing in doubt.
fn heard(line: Str) -> List<(Int, Text)> {
  reading = read_text(line, Choices {})
  expect reading.problems.is_empty() and reading.order is none and not reading.has_crowded_lines
  reading.events.map(event => (Int(event.at), event.note))
}

fn instant(day: Day, hour: Int, minute: Int, second: Int) -> Int {
  day.start_of_day().ms() + 1000 * (3600 * hour + 60 * minute + second)
}

test "a time after its date is heard as it's written" (
  day: Day,
  form: DayForm,
  at: TimeOfDay,
  dial: Dial,
) {
  start = "{day_text(day, form)}{each(" ", ", ", " at ")}"
  (minute, second) = (at.minute.zero_pad(2), at.second.zero_pad(2))
  expect heard("{start}{time_text(at.hour, ":{minute}:{second}", dial)} tea")
    == [(instant(day, at.hour, at.minute, at.second), "tea")]
  expect heard("{start}{time_text(at.hour, ":{minute}", dial)} tea")
    == [(instant(day, at.hour, at.minute, 0), "tea")]
  if dial is :twelve_hours(_, _) {
    expect heard("{start}{time_text(at.hour, "", dial)} tea")
      == [(instant(day, at.hour, 0, 0), "tea")]
  }
}

test "a time before a year or a zone is heard as it's written" (
  day: Day,
  at: TimeOfDay,
  dial: Dial,
) {
  clock = time_text(at.hour, ":{at.minute.zero_pad(2)}:{at.second.zero_pad(2)}", dial)
  month = time.month_names[day.month - 1]
  line = each("{month} {day.day} {clock} {day.year} +0000", "{day} {clock} +0000")
  expect heard(line) == [(instant(day, at.hour, at.minute, at.second), "")]
}
