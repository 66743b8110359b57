// Reads the time of day that may follow a date. Fractions of a second are dropped.
import time { TimeOfDay }
import ./scanner { Scanner }

// `zone_minutes` is how far east of UTC the time says that it is, if it says.
pub data WallClock { time: TimeOfDay, zone_minutes: Int = 0 }

// Reads a time such as "T14:05:09+02:00", ", 14:05" or " at 2pm", if one comes next.
pub fn read_clock(edit line: Scanner) -> WallClock? {
  var ahead = copy line
  is_timestamp = ahead.mark("T") is not none
  ahead.skip(", \t")
  if ahead.word(["at"]) { ahead.skip(" ") }
  hour = try ahead.sized_number(1, 2)
  minute = read_sixtieths(edit ahead) else read_dotted_minute(edit ahead)
  second = read_sixtieths(edit ahead)
  if second is not none and ahead.mark(".") is not none { _ = ahead.number() }
  half = read_half_of_day(edit ahead)
  if minute is none and half is none { return none }

  time = try TimeOfDay.of(full_hour(hour, half), minute else 0, second else 0)

  // In "10:00-11:00" the second half is no time zone, so only a full timestamp can have just any.
  may_have_zone = is_timestamp or second is not none or is_surely_zone(ahead)
  zone_minutes = if may_have_zone { read_zone(edit ahead) } else { none }
  line.at = ahead.at
  WallClock { time, zone_minutes: zone_minutes else 0 }
}

// Reads a time as a file's name has it, such as " at 14.05.09" or "T14-05-09", if one comes next.
// Those could be short dates, so a comma or a tab before one leaves it to be read as a date.
pub fn read_file_clock(edit line: Scanner) -> WallClock? {
  var ahead = copy line
  if ahead.mark("_T") is none {
    ahead.skip(" ")
    if ahead.word(["at"]) { ahead.skip(" ") }
  }

  hour = try ahead.sized_number(1, 2)
  separator = "{Char(try ahead.mark(".-"))}"
  minute = try ahead.sized_number(2, 2)
  second = try read_sixtieths(edit ahead, after: separator)
  half = read_half_of_day(edit ahead)
  time = try TimeOfDay.of(full_hour(hour, half), minute, second)
  line.at = ahead.at
  WallClock { time }
}

fn full_hour(hour: Int, half: Int?) -> Int {
  if half is some(offset) and hour <= 12 { hour % 12 + offset } else { hour }
}

fn read_sixtieths(edit line: Scanner, after: Str = ":") -> Int? {
  var ahead = copy line
  if ahead.mark(after) is none { return none }
  value = try ahead.sized_number(2, 2)
  line.at = ahead.at
  value
}

// Reads the ".30" of "6.30 pm". Without am or pm, that's more likely a price or a distance.
fn read_dotted_minute(edit line: Scanner) -> Int? {
  var ahead = copy line
  minute = try read_sixtieths(edit ahead, after: ".")
  end = ahead.at
  if read_half_of_day(edit ahead) is none { return none }
  line.at = end
  minute
}

// Gives the hour at which that half of the day starts.
fn read_half_of_day(edit line: Scanner) -> Int? {
  var ahead = copy line
  ahead.skip(" ")
  half = ahead.word_among(["am", "pm"]) else try read_dotted_half(edit ahead)
  line.at = ahead.at
  half * 12
}

// Gives 0 for "a.m." and 1 for "p.m.", whose last dot may be left out.
fn read_dotted_half(edit line: Scanner) -> Int? {
  var ahead = copy line
  half = try ahead.word_among(["a", "p"])
  if ahead.mark(".") is none or not ahead.word(["m"]) { return none }
  ahead.mark(".")
  line.at = ahead.at
  half
}

// Whether what comes next starts as " GMT" or " -0800" does, and so isn't the end of a range.
fn is_surely_zone(line: Scanner) -> Bool {
  var ahead = copy line
  if ahead.mark(" ") is none { return false }
  ahead.word(["utc", "gmt"]) or (ahead.mark("+-") is not none and ahead.number()?.digits == 4)
}

// Reads a zone such as "Z", " -0800", "+05:30" or " GMT+2", in minutes east of UTC.
pub fn read_zone(edit line: Scanner) -> Int? {
  var ahead = copy line
  ahead.skip(" ")
  is_named = ahead.word(["z", "utc", "gmt"])
  if is_named { line.at = ahead.at }
  sign = if (try ahead.mark("+-")) == '+' { 1 } else { -1 }
  (hours, minutes) = if ahead.sized_number(4, 4) is some(packed) {
    (packed / 100, packed % 100)
  } else {
    (try ahead.sized_number(if is_named { 1 } else { 2 }, 2), read_sixtieths(edit ahead) else 0)
  }

  if hours > 14 or minutes > 59 or ahead.is_joined_ahead() { return none }
  line.at = ahead.at
  sign * (hours * 60 + minutes)
}

const capitals = ascii_set_where(c => c is 'A'..='Z')

// Passes over a name such as " EST". Some stand for several zones, so none of them moves a time.
pub fn skip_zone_name(edit line: Scanner) {
  line.skip(" ")
  end = line.text.bytes.skip(line.at, capitals)
  if 3 <= end - line.at <= 5 { line.at = end }
}
