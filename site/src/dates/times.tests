// One date with its time is one event, at the time that's written. These tests start from the
// instant, write it out as a person or a program would, and expect to get it back.
import time { Date, TimeOfDay }
import ./reading { Choices, read_text }
import ./support/hearing { expect_heard_at, heard, instants, stairway_of }
import ./support/writing { Day, DayForm, Dial, Zone, day_text, instant, time_text }

test "a time after its date is heard as it's written" (
  day: Day,
  form: DayForm,
  at: TimeOfDay,
  dial: Dial,
) {
  start = "{day_text(day, form)}{each(" ", ", ", " at ")}"
  (minute, second) = (at.minute.zero_pad(2), at.second.zero_pad(2))
  expect heard("{start}{time_text(at.hour, ":{minute}:{second}", dial)} tea")
    == [(instant(day, at.hour, at.minute, at.second), "tea")]
  expect heard("{start}{time_text(at.hour, ":{minute}", dial)} tea")
    == [(instant(day, at.hour, at.minute, 0), "tea")]
  if dial is :twelve_hours(_, _) {
    expect heard("{start}{time_text(at.hour, "", dial)} tea")
      == [(instant(day, at.hour, 0, 0), "tea")]
    expect heard("{start}{time_text(at.hour, ".{minute}", dial)} tea")
      == [(instant(day, at.hour, at.minute, 0), "tea")]
  }
}

test "a time before its date is heard as it's written" (
  day: Day,
  form: DayForm,
  at: TimeOfDay,
  dial: Dial,
) {
  date = "{each(" ", ", ", "\t", " on ")}{day_text(day, form)}"
  (minute, second) = (at.minute.zero_pad(2), at.second.zero_pad(2))
  expect heard("{time_text(at.hour, ":{minute}:{second}", dial)}{date} tea")
    == [(instant(day, at.hour, at.minute, at.second), "tea")]
  expect heard("tea, {time_text(at.hour, ":{minute}", dial)}{date}")
    == [(instant(day, at.hour, at.minute, 0), "tea")]
  if dial is :twelve_hours(_, _) {
    expect heard("{time_text(at.hour, "", dial)}{date}") == [(instant(day, at.hour, 0, 0), "")]
    expect heard("{time_text(at.hour, ".{minute}", dial)}{date}")
      == [(instant(day, at.hour, at.minute, 0), "")]
  }
}

test "the end of something else isn't the time of the date after it" (day: Day, form: DayForm) {
  note = each("45:12:15", "45:00-11:00", "14:05+01:00", "6.3 pm", "v2:30", "45:30", "18:30 tea")
  expect heard("{note}, {day_text(day, form)}") == [(instant(day, 0, 0, 0), note)]
}

test "a time before a year or a zone is heard as it's written" (
  day: Day,
  at: TimeOfDay,
  dial: Dial,
) {
  clock = time_text(at.hour, ":{at.minute.zero_pad(2)}:{at.second.zero_pad(2)}", dial)
  month = time.month_names[day.month - 1]
  line = each("{month} {day.day} {clock} {day.year} +0000", "{day} {clock} +0000")
  expect heard(line) == [(instant(day, at.hour, at.minute, at.second), "")]
}

test "a time in any zone is heard at its instant" (
  day: Day,
  form: DayForm,
  at: TimeOfDay,
  dial: Dial,
  zone: Zone,
) {
  clock = time_text(at.hour, ":{at.minute.zero_pad(2)}:{at.second.zero_pad(2)}", dial)
  start = "{time.month_names[day.month - 1]} {day.day}"
  for lead in ["", " ", " UTC", " GMT"] {
    offset = "{lead}{zone.text()}"
    for line in [
      "{day_text(day, form)} {clock}{offset}",
      "{start} {clock} {day.year}{if lead == "" { " " } else { "" }}{offset}",
      "{start} {clock}{offset} {day.year}",
      "{clock}{offset} {day_text(day, form)}",
    ] {
      expect_heard_at(line, zone.instant(instant(day, at.hour, at.minute, at.second)))
    }
  }
}

test "a timestamp in any zone is heard at its instant" (day: Day, at: TimeOfDay, zone: Zone) {
  start = "{day}T{at.hour.zero_pad(2)}:{at.minute.zero_pad(2)}"
  seconds = ":{at.second.zero_pad(2)}"
  (rest, second) = each(("", 0), (seconds, at.second), ("{seconds}.{at.ms.zero_pad(3)}", at.second))
  shown = instant(day, at.hour, at.minute, second)
  expect_heard_at("{start}{rest}{zone.text()}", zone.instant(shown))
  expect_heard_at("{start}{rest}Z", shown)
}

test "zones can put events in another order than their dates, or at one instant" {
  text = """
    2026-03-05T00:30:00+14:00 first
    2026-03-03T23:45:00-11:00 second
    2026-03-04T16:30:00+05:45 third
    """
  reading = read_text(text, Choices {})
  expect reading.events.map(event => event.note) == ["first", "second", "third"]
  expect stairway_of(reading)?.gaps == [15 * 60_000, 0]
  expect_heard_at("9999-12-31T23:59:59-00:01", time.max_millis + 59_001)
}

test "a dot may stand for the colon before am or pm, but not in any other number" {
  day = Date { year: 2026, month: 3, day: 4 }
  expect heard("2026-03-04 6.30 pm") == [(instant(day, 18, 30, 0), "")]
  note = each("6.30", "6.30 km", "6.30 amps", "6.3 pm", "6.75 pm", "6.300 pm")
  expect heard("2026-03-04 {note}") == [(instant(day, 0, 0, 0), note)]
}

test "what the date command prints is a day and a time, and not only a year" {
  expect heard("Wed Mar  4 18:30:00 EST 2026")
    == [(instant(Date { year: 2026, month: 3, day: 4 }, 18, 30, 0), "Wed")]
}

test "a zone's name is passed over, before the year or after it" (
  day: Day,
  at: TimeOfDay,
  dial: Dial,
) {
  clock = time_text(at.hour, ":{at.minute.zero_pad(2)}:{at.second.zero_pad(2)}", dial)
  named = "{clock} {each("EST", "CEST", "MSK", "WITA", "AEDT", "NZDT", "ACWST")}"
  month = time.month_names[day.month - 1].first_bytes(3)
  for line in ["{month} {day.day} {named} {day.year}", "{day} {named}"] {
    expect instants(line) == [instant(day, at.hour, at.minute, at.second)]
  }

  // Any other word parts a day from the number after it.
  expect read_text("{month} {day.day} {clock} walked {day.year}", Choices {}).has_only_years
}

test "a zone counts without seconds before it, and with one digit after GMT" {
  line = each("4 Mar 2026 18:30 +0200", "2026-03-04 18:30:00 GMT+2")
  expect heard(line) == [(instant(Date { year: 2026, month: 3, day: 4 }, 16, 30, 0), "")]
}

test "a zone that can't be anything else counts, with seconds or without" (
  day: Day,
  at: TimeOfDay,
  dial: Dial,
  zone: Zone,
) {
  second = each(0, Int(at.second))
  seconds = if second == 0 { "" } else { ":{second.zero_pad(2)}" }
  clock = time_text(at.hour, ":{at.minute.zero_pad(2)}{seconds}", dial)
  minutes = if zone.minutes == 0 { "" } else { ":{zone.minutes.zero_pad(2)}" }
  short = "{if zone.is_west { "-" } else { "+" }}{zone.hours}{minutes}"
  for offset in [Zone { ..zone, form: :packed }.text(), "UTC{zone.text()}", "GMT{short}"] {
    for line in ["{day} {clock} {offset}", "{clock} {offset} {day}"] {
      expect_heard_at(line, zone.instant(instant(day, at.hour, at.minute, second)))
    }
  }
}

test "without seconds, what could be a range or a note isn't a zone" (day: Day, at: TimeOfDay) {
  rest = each("-11:00", " -11:00", "-1100", " - 1100", " +12 points", " GMT -5 degrees", " Z +01")
  expect instants("{day} {at.hour}:{at.minute.zero_pad(2)}{rest}")
    == [instant(day, at.hour, at.minute, 0)]
}

test "the forms that README.md leaves out are read as it says" {
  day = Date { year: 2026, month: 3, day: 4 }
  for line in ["2026-03-04 18.30", "2026-03-04T183000Z", "18:30:00 EST, 2026-03-04"] {
    expect instants(line) == [instant(day, 0, 0, 0)]
  }

  for line in ["2026-03-04 18:30:00 EST", "2026-03-04 18:30+02:00", "2026-03-04 18:30:00 +2"] {
    expect instants(line) == [instant(day, 18, 30, 0)]
  }

  expect instants("2026-03-04-14-05-09").size == 2
}
