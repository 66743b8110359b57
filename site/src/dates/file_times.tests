// Three numbers after a date are its time, as in a file's name, or else a short date of their own.
import time { Date, TimeOfDay }
import ./reading { Choices, read_text }
import ./support/hearing { heard, stairway_of, whens }
import ./support/writing { Day, DayForm, Dial, day_text, file_time_text, instant }
import ./written { Order }

// Whether the numbers give just the events that they'd give on a line of their own.
fn are_read_apart(date: Str, between: Str, numbers: Str) -> Bool {
  together = read_text("{date}{between}{numbers}", Choices {})
  apart = read_text("{date}\n{numbers}", Choices {})
  together.events.map(event => event.at) == apart.events.map(event => event.at)
}

test "the time in a file's name belongs to the date before it" {
  reading = read_text("2026-03-04_14-05-09.mkv\n2026-03-04 14.05.09-02.jpg", Choices {})
  expect reading.events.map(event => event.when) == ["4 Mar 2026, 14:05:09", "4 Mar 2026, 14:05:09"]
  expect stairway_of(reading)?.gaps == [0]
  expect whens("2026-03-04T14-05-09") == ["4 Mar 2026, 14:05:09"]
  expect whens("Screenshot 2026-03-04 at 9.41.07\u{202f}PM.png") == ["4 Mar 2026, 21:41:07"]
}

test "a short date after another is still a date, unless it meets the rule for a time" {
  expect whens(each("04.03.26 09.03.26", "2026-03-04, 09.03.26", "2026-03-04 09.03.2026"))
    == ["4 Mar 2026", "9 Mar 2026"]
  expect whens("2026-03-04 25.03.26") == ["4 Mar 2026", "25 Mar 2026"]
  expect whens("2026-03-04 09.03.26") == ["4 Mar 2026, 09:03:26"]
}

test "a time in a file's name is heard as it's written, and takes no zone" (
  day: Day,
  form: DayForm,
  at: TimeOfDay,
  dial: Dial,
) {
  start = "{day_text(day, form)}{each(" ", "   ", "_", "T", " at ", "  AT  ")}"
  (ending, note) = each(("", ""), ("-02.jpg", "02.jpg"), (" +0100", "+0100"), (" UTC", "UTC"))
  expect heard("{start}{file_time_text(at, each(".", "-"), dial)}{ending}")
    == [(instant(day, at.hour, at.minute, at.second), note)]
}

test "a time in a file's name has no say in whether days or months come first" (
  at: TimeOfDay,
  dial: Dial,
  usual_order: Order,
) {
  line = "3{each("/4/", ".4.", "-04-")}2026 {file_time_text(at, each(".", "-"), dial)}"
  (month, day) = if usual_order is :day_first { (4, 3) } else { (3, 4) }
  expect read_text(line, Choices { usual_order }).events.map(event => Int(event.at))
    == [instant(Date { year: 2026, month, day }, at.hour, at.minute, at.second)]
}

test "numbers aren't the time of a date with no day, a short year or a time already" (
  at: TimeOfDay,
) {
  date = each(
    "March 2026",
    "2026-03",
    "04.03.26",
    "4/3/26",
    "4-Mar-26",
    "2026-03-04 08:15",
    "2026-03-04 8 pm",
    "2026-03-04 08.15.00",
    "Mar 4 08:15:00 2026",
  )
  numbers = file_time_text(at, each(".", "-"), :twenty_four_hours)
  expect are_read_apart(date, each(" ", "_", " at "), numbers)
}

test "numbers aren't the time of a date if anything else comes between" (day: Day, form: DayForm) {
  between =
    each(", ", "\t", " \t", "__", " _", "_ ", "_at_", ", at ", " at at ", " to ", "-", " T", "T ")
  expect are_read_apart(day_text(day, form), between, each("09.03.26", "9-03-26"))
}

test "numbers aren't a time if they have another shape, or there's no such time" {
  numbers = each(
    "09/03/26",
    "09.03-26",
    "09-03.26",
    "09.03",
    "009.03.26",
    "09-3-26",
    "09.03.2",
    "09.03.2026",
    "24.03.26",
    "09.60.26",
    "09.03.60",
    "24.03.26 pm",
  )
  expect are_read_apart("2026-03-04", each(" ", "_", " at "), numbers)
}
