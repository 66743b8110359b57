// The time that's read, its zone, and the text that's left.
fn clock_and_rest(text: Str) -> Text {
  var line = Scanner { text }
  found = read_clock(edit line) else return "none|{text[line.at..]}"
  "{found.time.hour}:{found.time.minute}:{found.time.second} {found.zone_minutes}|{text[line.at..]}"
}

test "times are read on either kind of clock" {
  expect clock_and_rest(" 14:05 tea") == "14:5:0 0| tea"
  expect clock_and_rest(", 2:05:09 PM") == "14:5:9 0|"
  expect clock_and_rest(" at 2pm") == "14:0:0 0|"
  expect clock_and_rest(" 12:30am") == "0:30:0 0|"
  expect clock_and_rest(" 12:30 pm") == "12:30:0 0|"
}

test "a timestamp's zone is read" {
  expect clock_and_rest("T14:05:09.250Z") == "14:5:9 0|"
  expect clock_and_rest("T14:05+05:30") == "14:5:0 330|"
  expect clock_and_rest(" 14:05:09 -0800 fix") == "14:5:9 -480| fix"
  expect clock_and_rest(" 14:05:09 GMT+0100") == "14:5:9 60|"
}

test "the end of a range isn't taken for a zone" {
  expect clock_and_rest(" 10:00-11:00") == "10:0:0 0|-11:00"
  expect clock_and_rest(" 10:00:00-11:00:00") == "10:0:0 0|-11:00:00"
}

test "other numbers are left alone" {
  expect clock_and_rest(" 12 amber beads") == "none| 12 amber beads"
  expect clock_and_rest(" 45:30 for ten kilometers") == "none| 45:30 for ten kilometers"
  expect clock_and_rest("") == "none|"
}

test "am or pm is a whole word, unless it runs into the to of a range" {
  expect clock_and_rest(" 6{each("pm", "PM", "p.m", "p.m.")}to7pm") == "18:0:0 0|to7pm"
  expect clock_and_rest(" 6a.mTO 7pm") == "6:0:0 0|TO 7pm"
  for word in ["pmt", "pmo", "pmtoo", "p.mtoday", "pto", "p.to"] {
    expect clock_and_rest(" 6:30{word}") == "6:30:0 0|{word}"
  }
}
