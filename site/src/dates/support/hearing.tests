// Reads a text, and gives what tests compare of its events.
import time
import ../../rules/stairway { Stairway }
import ../counting { count }
import ../reading { Choices, Reading, read_text }
import ../stretch { Stretch }

// The label of each event.
pub fn whens(text: Str, choices: Choices = Choices {}) -> List<Text> {
  read_text(text, choices).events.map(event => event.when)
}

// The same, but this also expects that there's no line to check.
pub fn sure_whens(line: Str) -> List<Text> {
  reading = read_text(line, Choices {})
  expect reading.problems.is_empty()
  reading.events.map(event => event.when)
}

pub fn instants(line: Str) -> List<Int> {
  read_text(line, Choices {}).events.map(event => Int(event.at))
}

// The instant and the note of each event, on a line that leaves nothing in doubt.
pub fn heard(line: Str) -> List<(Int, Text)> {
  reading = read_text(line, Choices {})
  expect reading.problems.is_empty() and reading.order is none and not reading.has_crowded_lines
  reading.events.map(event => (Int(event.at), event.note))
}

// The calendar ends with 9999 in UTC, and a line that's later than that is reported.
pub fn expect_heard_at(line: Str, expected: Int) {
  if expected <= time.max_millis {
    expect heard("{line} tea") == [(expected, "tea")]
  } else {
    expect read_text(line, Choices {}).problems.map(problem => problem.fault) == [:no_such_date]
  }
}

// The stairway of a list that has just been given.
pub fn stairway_of(reading: Reading) -> Stairway? {
  count(reading.events, Stretch {}, :second)?.stairway
}
