// Two times that are joined are one event, at the first.
import ./reading { Choices, read_text }

fn whens(line: Str) -> List<Text> { read_text(line, Choices {}).events.map(event => event.when) }

test "a range is one event, at its start" {
  (line, start) = each(
    ("4 March 2026, 6:30-7:30 pm", "18:30"),
    ("4 March 2026 6-7pm", "18:00"),
    ("4 March 2026 6:30 – 7:30 p.m.", "18:30"),
    ("4 March 2026 9 to 5 pm", "09:00"),
    ("4 March 2026 11:30-12:30 pm", "11:30"),
    ("4 March 2026 12:00-1:00 pm", "12:00"),
    ("4 March 2026 11:30 to 12:30 am", "23:30"),
    ("4 March 2026 6:30 am-7:30 pm", "06:30"),
    ("10am - 11am, 4 March 2026", "10:00"),
    ("10:00-11:00 4 March 2026", "10:00"),
    ("6:30-7:30 pm, 4 March 2026", "18:30"),
  )
  expect whens(line) == ["4 Mar 2026, {start}"]
}

test "a date, a zone and another date's time are no part of a range" {
  expect whens("4 March 2026 6-7") == ["4 Mar 2026"]
  expect whens("3/4/26 - 7pm") == ["3 Apr 2026, 19:00"]
  expect read_text("2026-03-04 18:30:00-05:00\n2026-03-04 23:30", Choices {}).stairway()?.gaps
    == [0]
  expect whens("2026-03-04 6:30 - 7:30 pm 2026-03-05") == ["4 Mar 2026, 06:30", "5 Mar 2026, 19:30"]
}
