// Reads the time of day, or the range, that may go with a date. Fractions of a second are dropped.
import time { TimeOfDay }
import ./leads { read_close_lead, skip_file_lead }
import ./scanner { Scanner }

// `zone_minutes` is how far east of UTC the time says that it is, if it says.
pub data WallClock { time: TimeOfDay, zone_minutes: Int = 0 }

// A time as it's written, which may be as bare as the 6 of "6-7pm".
data Face { hour: Int, minute: Int, second: Int, has_colon: Bool, half: Int?, zone_minutes: Int? }

// Without a colon, am or pm, a number such as 6.30 is more likely a price or a distance.
fn Face.is_a_time(self) -> Bool { @has_colon or @half is not none }

fn Face.time_in(self, half: Int?) -> TimeOfDay? {
  TimeOfDay.of(full_hour(@hour, half), @minute, @second)
}

fn Face.time(self) -> TimeOfDay? {
  if @is_a_time() { @time_in(@half) } else { none }
}

fn Face.clock(self) -> WallClock? {
  WallClock { time: try @time(), zone_minutes: @zone_minutes else 0 }
}

// Reads a time such as "T14:05:09+02:00", ", 14:05" or " at 2pm", if one comes next.
pub fn read_clock(edit line: Scanner) -> WallClock? {
  var ahead = copy line
  is_timestamp = read_close_lead(edit ahead)
  clock = try read_face(edit ahead, is_timestamp)?.clock()
  line.at = ahead.at
  clock
}

// Whether the minutes or the seconds of a time start here.
pub fn is_within_clock(line: Scanner) -> Bool {
  before = line.text.bytes[..line.at]
  if not before.ends_with(":") { return false }
  for at in max(line.at - "18:30:".size, 0)..line.at {
    if before[..at] is [.., '0'..='9'] { continue }
    var ahead = Scanner { ..line, at }
    if read_clock(edit ahead) is not none and ahead.at > line.at { return true }
  }

  false
}

// A time, or a range of two. `end_at` is where a range's second time starts in the line, in bytes.
pub data Times { start: WallClock, end_at: Int? = none }

// Reads a range such as " 10:00-11:00" or " at 6 to 7pm", or else a time, if one comes next.
pub fn read_times(edit line: Scanner) -> Times? {
  var ahead = copy line
  is_timestamp = read_close_lead(edit ahead)
  start = try read_face(edit ahead, is_timestamp)
  times = read_range(start, edit ahead, is_timestamp) else Times { start: try start.clock() }
  line.at = ahead.at
  times
}

// Reads the rest of a range whose start has been read.
fn read_range(start: Face, edit line: Scanner, is_timestamp: Bool) -> Times? {
  var ahead = copy line
  ahead.skip(" ")
  if not (ahead.symbol(["-", "–"]) or ahead.word(["to"])) { return none }
  ahead.skip(" ")
  end_at = ahead.at
  end = try read_face(edit ahead, is_timestamp)
  time = try start_time(start, end)
  line.at = ahead.at
  zone_minutes = start.zone_minutes else end.zone_minutes else 0
  Times { start: WallClock { time, zone_minutes }, end_at }
}

// A start with no am or pm takes its end's, unless that would put it after the end.
fn start_time(start: Face, end: Face) -> TimeOfDay? {
  end_time = try end.time()
  half = end.half else return start.time()
  if start.half is not none or not (1 <= start.hour <= 12) { return start.time() }
  same = try start.time_in(half)
  is_later = same.ms_since_midnight() > end_time.ms_since_midnight()
  if is_later { start.time_in(12 - half) } else { same }
}

fn read_face(edit line: Scanner, is_timestamp: Bool) -> Face? {
  hour = try line.sized_number(1, 2)
  after_colon = read_sixtieths(edit line)
  has_colon = after_colon is not none
  minute = after_colon else read_sixtieths(edit line, after: ".") else 0
  second = if has_colon { read_sixtieths(edit line) } else { none }
  if second is not none and line.mark(".") is not none { _ = line.number() }
  half = read_half_of_day(edit line)
  var face = Face { hour, minute, second: second else 0, has_colon, half, zone_minutes: none }

  // In "10:00-11:00" the second half is no time zone, so only a full timestamp can have just any.
  if face.is_a_time() and (is_timestamp or second is not none or is_surely_zone(line)) {
    zone_at = line.at
    minutes = read_zone(edit line) else 0
    if line.at > zone_at { face.zone_minutes = minutes }
  }

  face
}

// Reads a time as a file's name has it, such as " at 14.05.09" or "T14-05-09", if one comes next.
pub fn read_file_clock(edit line: Scanner) -> WallClock? {
  var ahead = copy line
  skip_file_lead(edit ahead)
  hour = try ahead.sized_number(1, 2)
  separator = "{Char(try ahead.mark(".-"))}"
  minute = try ahead.sized_number(2, 2)
  second = try read_sixtieths(edit ahead, after: separator)
  half = read_half_of_day(edit ahead)
  time = try TimeOfDay.of(full_hour(hour, half), minute, second)
  line.at = ahead.at
  WallClock { time }
}

fn full_hour(hour: Int, half: Int?) -> Int {
  if half is some(offset) and hour <= 12 { hour % 12 + offset } else { hour }
}

fn read_sixtieths(edit line: Scanner, after: Str = ":") -> Int? {
  var ahead = copy line
  if ahead.mark(after) is none { return none }
  value = try ahead.sized_number(2, 2)
  line.at = ahead.at
  value
}

// Reads "am" or "p.m.", whose last dot may be left out, and gives the hour at which that half of
// the day starts.
fn read_half_of_day(edit line: Scanner) -> Int? {
  var ahead = copy line
  ahead.skip(" ")
  half = if (try ahead.mark("aApP")) is 'a' | 'A' { 0 } else { 12 }
  is_dotted = ahead.mark(".") is not none
  _ = try ahead.mark("mM")
  end = ahead.at

  // The word has to end here, or else run into a range's "to" as it does in "6pmto7pm".
  if ahead.is_at_letter() and not ahead.word(["to"]) { return none }
  line.at = if is_dotted and ahead.mark(".") is not none { ahead.at } else { end }
  half
}

// Whether what comes next starts as " GMT" or " -0800" does, and so isn't the end of a range.
fn is_surely_zone(line: Scanner) -> Bool {
  var ahead = copy line
  if ahead.mark(" ") is none { return false }
  ahead.word(["utc", "gmt"]) or (ahead.mark("+-") is not none and ahead.number()?.digits == 4)
}

// Reads a zone such as "Z", " -0800", "+05:30" or " GMT+2", in minutes east of UTC.
pub fn read_zone(edit line: Scanner) -> Int? {
  var ahead = copy line
  ahead.skip(" ")
  is_named = ahead.word(["z", "utc", "gmt"])
  if is_named { line.at = ahead.at }
  sign = if (try ahead.mark("+-")) == '+' { 1 } else { -1 }
  (hours, minutes) = if ahead.sized_number(4, 4) is some(packed) {
    (packed / 100, packed % 100)
  } else {
    (try ahead.sized_number(if is_named { 1 } else { 2 }, 2), read_sixtieths(edit ahead) else 0)
  }

  if hours > 14 or minutes > 59 or ahead.is_joined_ahead() { return none }
  line.at = ahead.at
  sign * (hours * 60 + minutes)
}

const capitals = ascii_set_where(c => c is 'A'..='Z')

// Passes over a name such as " EST". Some stand for several zones, so none of them moves a time.
pub fn skip_zone_name(edit line: Scanner) {
  line.skip(" ")
  end = line.text.bytes.skip(line.at, capitals)
  if 3 <= end - line.at <= 5 { line.at = end }
}
