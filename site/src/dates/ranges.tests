// Two times that are joined are one event, at the first.
import time
import ./reading { Choices, read_text }
import ./support/hearing { expect_heard_at, heard, instants, stairway_of, whens }
import ./support/writing { Class, Day, DayForm, Zone, day_text, instant }

test "a range is one event, at its start" {
  (line, start) = each(
    ("4 March 2026, 6:30-7:30 pm", "18:30"),
    ("4 March 2026 6-7pm", "18:00"),
    ("4 March 2026 6:30 – 7:30 p.m.", "18:30"),
    ("4 March 2026 9 to 5 pm", "09:00"),
    ("4 March 2026 11:30-12:30 pm", "11:30"),
    ("4 March 2026 12:00-1:00 pm", "12:00"),
    ("4 March 2026 11:30 to 12:30 am", "23:30"),
    ("4 March 2026 6:30 am-7:30 pm", "06:30"),
    ("10am - 11am, 4 March 2026", "10:00"),
    ("10:00-11:00 4 March 2026", "10:00"),
    ("6:30-7:30 pm, 4 March 2026", "18:30"),
  )
  expect whens(line) == ["4 Mar 2026, {start}"]
}

test "a date, a zone and another date's time are no part of a range" {
  expect whens("4 March 2026 6-7") == ["4 Mar 2026"]
  expect whens("3/4/26 - 7pm") == ["3 Apr 2026, 19:00"]
  expect stairway_of(read_text("2026-03-04 18:30:00-05:00\n2026-03-04 23:30", Choices {}))?.gaps
    == [0]
  expect whens("2026-03-04 6:30 - 7:30 pm 2026-03-05") == ["4 Mar 2026, 06:30", "5 Mar 2026, 19:30"]
}

// Each place where a time may stand.
fn lines_with(range: Str, day: Day, form: DayForm) -> List<Text> {
  date = day_text(day, form)
  [" ", ", ", " at ", " - ", "\t", " Wed "].map(between => "{date}{between}{range}")
    + [" ", ", ", " on ", " · "].map(between => "{range}{between}{date}")
    + ["{time.month_names[day.month - 1]} {day.day}, {range} {day.year}"]
}

test "a range of under twelve hours is heard at its start, wherever it stands" (
  day: Day,
  form: DayForm,
  class: Class,
) {
  for range in class.texts() {
    for line in lines_with(range, day, form) {
      expect heard("{line} tea") == [(class.instant(day), "tea")]
    }
  }
}

test "every pair of bare hours is heard at its start" {
  day = time.Date { year: 2026, month: 3, day: 4 }
  for hour in 0..24 {
    for length in 0..12 {
      end = (hour + length) % 24
      range = "{(hour + 11) % 12 + 1}-{(end + 11) % 12 + 1}{if end < 12 { "am" } else { "pm" }}"
      for line in lines_with(range, day, :iso) {
        expect instants(line) == [instant(day, hour, 0, 0)]
      }
    }
  }
}

test "a zone after a range is its start's too" (day: Day, class: Class, zone: Zone) {
  name = each("", "GMT")
  for range in class.texts() {
    zoned = "{range} {name}{Zone { ..zone, form: :packed }.text()}"
    for line in ["{day} {zoned}", "{zoned} {day}"] {
      expect_heard_at(line, zone.instant(class.instant(day)))
    }
  }
}

test "neither of two events on a line takes the other's range" (
  day: Day,
  form: DayForm,
  class: Class,
) {
  date = day_text(day, form)
  for range in class.texts() {
    for line in ["{date} {range}, {date} {range}", "{range}, {date}; {range}, {date}"] {
      expect instants(line) == [class.instant(day), class.instant(day)]
    }
  }
}

test "only a start from 1 to 12, with no am or pm of its own, takes its end's" {
  (range, start) = each(
    ("06:30-7:30 pm", ", 18:30"),
    ("7:30:01 - 7:30 pm", ", 07:30:01"),
    ("0:30-1:30 pm", ", 00:30"),
    ("13:00-2pm", ", 13:00"),
    ("9pm-8pm", ", 21:00"),
    ("6:30-19:30", ", 06:30"),
    ("8-9pm", ", 20:00"),
    ("13-2pm", ""),
    ("0-2pm", ""),
    ("6-7:30", ""),
    ("6.30-7.30", ""),
    ("6-7:75pm", ""),
    ("6—7pm", ""),
  )
  expect whens("4 March 2026 {range}") == ["4 Mar 2026{start}"]
}

test "what could be a range's end is still a date, a zone or a file's time" {
  expect whens("2026-03-04 6:30 - 7 March 2026") == ["4 Mar 2026, 06:30", "7 Mar 2026"]
  expect whens("2026-03-04 6:30-7:30 March 2026") == ["Mar 2026", "4 Mar 2026, 06:30"]
  expect whens("2026-03-04 6:30-7:14/03/2026") == ["4 Mar 2026, 06:30", "14 Mar 2026"]
  expect whens("2026-03-04 6-07-09 pm") == ["4 Mar 2026, 18:07:09"]
  expect whens("May 4 6-7pm 2026-03-05") == ["5 Mar 2026, 18:00"]
  expect instants("2026-03-04 06:30:00-07:30 pm") == instants("2026-03-04 14:00")
  expect instants("2026-03-04T10:00-11:00") == instants("2026-03-04 21:00")
  expect instants("2026-03-04 10:00 UTC - 13:00 +0200") == instants("2026-03-04 10:00")
}

test "a time ends no range if it goes with the next date" {
  expect whens("2026-03-04 {each("", "at ", "- ")}6 to 7pm 2026-03-05")
    == ["4 Mar 2026", "5 Mar 2026, 19:00"]
  expect whens("5pm 2026-03-04, 6 - 7pm 2026-03-05") == ["4 Mar 2026, 17:00", "5 Mar 2026, 18:00"]

  // It doesn't go with a date that has a time or no day, or if it's right after a hyphen.
  for rest in [" - 7pm 2026-03-05 08:00", " - 7pm 2026-03-05_08-00-00", " - 7pm April 2026"] {
    expect whens("2026-03-04 6{rest}")[0] == "4 Mar 2026, 18:00"
  }

  expect whens("2026-03-04 6-7pm 2026-03-05") == ["4 Mar 2026, 18:00", "5 Mar 2026"]
}

test "one line can hold the most events, each with a range" {
  line = each("2026-03-04 6 - 7pm ", "Mar 4 6 - 7pm 2026 ").repeat(10_000)
  expect whens(line) == List.filled(10_000, "4 Mar 2026, 18:00")
}
