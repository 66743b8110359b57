import time

test "a length is from 0.1 to 30 seconds, in whole tenths" {
  for tenths in 1..=300 { expect parse("{tenths / 10}.{tenths % 10}") == tenths }
  for (typed, tenths) in [
    ("30", 300), (" 2 ", 20), ("2.", 20), ("2.50", 25), (".5", 5), ("1,5", 15),
  ] {
    expect parse(typed) == tenths
  }
}

test "nothing else is a length" {
  for typed in [
    "", ".", "0", "0.05", "30.1", "31", "-1", "1.25", "1,25", "1,000", "1,0,0", "2 s", "1 5", "NaN",
    "1e999", "99999999999999999999",
  ] {
    expect parse(typed) is none
  }
}

fn fitted(gap_count: Int, length: Length) -> (Int, Bool) {
  found = fit(Stairway.of(List.filled_by(gap_count + 1, i => i * 1000)), length)
  (found.pitch, found.is_limited)
}

test "the pitch is rounded to the nearest hertz, halves up" {
  expect fitted(100, 20) == (50, false) and fitted(100, 3) == (333, false)
  expect fitted(100, 16) == (63, false) and fitted(100, 6) == (167, false)
}

test "the pitch stops at each end of hearing" {
  expect fitted(39, 20) == (20, false) and fitted(97, 50) == (20, true)
  expect fitted(1, 300) == (20, true) and fitted(0, 1) == (20, true)
  expect fitted(1920, 1) == (19_200, false) and fitted(1921, 1) == (19_200, true)
}

test "the whole calendar in the shortest length doesn't overflow" {
  first = time.min_millis
  expect fit(Stairway.of([first, first + 1, first + 2, time.max_millis]), 1).pitch == 19_200
}
