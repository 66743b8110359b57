// What may stand between a date and its time, and still leave them one event.
import time { Date, TimeOfDay }
import ./support/hearing { heard, instants, whens }
import ./support/writing { Class, Day, DayForm, Dial, day_text, instant, spellings, time_text }

const marks = [
  " ", "\t", ",", ";", ":", "|", "_", "-", "–", "—", "·", "⋅", "@", "\"", "(", ")", "[", "]",
]

test "a time isn't lost to the punctuation or the weekday beside it" {
  line = each(
    "2026-03-04 - 18:30",
    "2026-03-04_18:30:00",
    "04/Mar/2026:18:30:00",
    "18:30, Wednesday 4 March 2026",
    "\"2026-03-04\",\"18:30\"",
    "6:30 PM · Mar 4, 2026",
  )
  expect instants(line) == [instant(Date { year: 2026, month: 3, day: 4 }, 18, 30, 0)]
}

test "a date and its time are one event, whatever marks or weekday are between them" (
  day: Day,
  form: DayForm,
  at: TimeOfDay,
  dial: Dial,
  choices: List<u8>,
) {
  drawn = choices.map(choice => marks[choice % marks.size]).join("")
  between = each("{drawn} ", "{drawn}|", " Wed{drawn} ", " {drawn}Sunday, ")
  (date, clock) = (day_text(day, form), time_text(at.hour, ":{at.minute.zero_pad(2)}", dial))
  expected = instant(day, at.hour, at.minute, 0)
  for event in ["{date}{between}{clock}", "{clock}{between}{date}"] {
    expect heard("{event} tea") == [(expected, "tea")]

    // Neither of two events on a line takes the other's time.
    expect instants("{event}{each(" - ", "; ")}{event}") == [expected, expected]
  }
}

test "a time after from, or after a calendar's dot, is its date's" {
  expect whens("4 March 2026 from 6 to 7pm") == ["4 Mar 2026, 18:00"]
  expect whens("Wednesday, March 4, 2026⋅6:30 – 7:30pm") == ["4 Mar 2026, 18:30"]
}

test "whatever follows from or a calendar's dot is heard as it is after a space" (
  day: Day,
  form: DayForm,
  class: Class,
) {
  between = each(" from ", " FROM ", "⋅", " ⋅ ", "⋅from ", ", from ", " - from ", " From: ", "⋅at ")
  plain = between.lower_ascii().replace("from", " ").replace("⋅", " ")
  date = day_text(day, form)
  for clock in class.texts() + spellings(class.start.hour, class.start.minute, class.dial) {
    for (before, after) in [("", ""), ("", " +0200"), ("5:15 ", ""), ("", " 2026-03-05")] {
      expect instants("{before}{date}{between}{clock}{after}")
        == instants("{before}{date}{plain}{clock}{after}")
    }
  }
}

test "from makes no time of a short date or an address, nor joins a time to the date after it" {
  expect whens("2026-03-04 from 09.03.26") == ["4 Mar 2026", "9 Mar 2026"]
  expect whens(each("2026-03-04 from 10.10.20.15", "18:30 from 2026-03-04")) == ["4 Mar 2026"]
}
