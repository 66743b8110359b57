// What stands beside a date, such as a folder's name, gives no date and spoils none.
import ./reading { Choices, read_text }

// The labels of a line's events, which leaves nothing to check.
fn whens(line: Str) -> List<Text> {
  reading = read_text(line, Choices {})
  expect reading.problems.is_empty()
  reading.events.map(event => event.when)
}

test "a folder or a word before a full date takes no part of it" {
  line = each(
    "logs/server2/2026-03-04.log",
    "1. May, 2026-03-04",
    "a1b5dec 2026-03-04 Fix",
    "e47feb3 2026-03-04 Fix",
    "Photos/2026/03/2026-03-04.jpg",
  )
  expect whens(line) == ["4 Mar 2026"]
  expect whens("cam1/2026-03-04_14-05-09.mkv") == ["4 Mar 2026, 14:05:09"]
  expect whens("chapter 12 March 2026") == ["12 Mar 2026"]
}
