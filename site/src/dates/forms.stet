// Finds the dates in one line, in the forms that people and programs write them.
import time
import ./clock {
  WallClock, is_within_clock, read_clock, read_file_clock, read_times, read_zone, skip_zone_name,
}
import ./hashes { Hash, find_hashes }
import ./leads { may_start_a_time, skip_between, skip_far_lead }
import ./scanner { Scanner }
import ./written { Written }

// `start` and `end` are where the date is in its line, in bytes.
pub data Found { date: Written, start: Int, end: Int }

pub fn find_dates(text: Str) -> List<Found> {
  if unix_time(text.trim()) is some(date) { return [Found { date, start: 0, end: text.size }] }

  hashes = find_hashes(text)
  if hashes.is_empty() { scan(text) } else { scan(without_hashes(text, hashes)) }
}

// Writes over each hash with letters that mean nothing, so that every date keeps its place.
fn without_hashes(text: Str, hashes: [Hash]) -> Text {
  var bytes = concat([text])
  for hash in hashes {
    is_a_date = form_at(Scanner { text, at: hash.start }) is some(found)
      and found.end == hash.end
      and is_recent(found.date)
    if not is_a_date { bytes[hash.start..hash.end].fill('x') }
  }

  // The words in "cafe2026-03-04" and "1850-03-04added" only look like hashes.
  var line = Scanner { text }
  while not line.is_done() {
    var ahead = copy line
    if year_first(edit ahead) is some(date) and (is_recent(date) or bytes[line.at] != 'x') {
      for at in line.at..ahead.at { bytes[at] = text[at] }
    }

    line.pass()
  }

  bytes.utf8_lossy()
}

// 04dec2026 is more likely a date than a hash, and 9dec3665 isn't.
fn is_recent(date: Written) -> Bool { 1900 <= date.year <= 2099 }

fn scan(text: Str) -> List<Found> {
  var found = List<Found>(), line = Scanner { text }
  while not line.is_done() {
    if (date_then_time(line) else time_then_date(line)) is some(next) {
      line.at = next.end
      if next.date.lacks_time() { pass_bare_start(edit line) }
      found.push(next)
    } else {
      line.pass()
    }
  }

  found
}

// In "2021-03-04 6 - 7pm 2021-03-05" the 7pm goes with the second date, and the 6 with neither.
fn pass_bare_start(edit line: Scanner) {
  var ahead = copy line
  skip_far_lead(edit ahead)
  if read_times(edit ahead)?.end_at is some(end_at) { line.at = end_at }
}

type Form =
  | year_first
  | numbers
  | spaced_numbers
  | day_then_month
  | month_then_day
  | month_and_year
  | lone_year

// The forms are tried from the most precise to the least.
fn form_at(line: Scanner) -> Found? {
  for form in Form.all {
    var ahead = copy line
    date = read_form(edit ahead, form) else continue
    found = Found { date, start: line.at, end: ahead.at }
    if form is :year_first or not takes_anothers_year(line.text, found) { return found }
  }

  none
}

// In "camera1/2026-01-08" the year is the whole date's, so 1/2026 is no month.
fn takes_anothers_year(text: Str, found: Found) -> Bool {
  var line = Scanner { text, at: found.start }
  while line.at < found.end {
    var ahead = copy line
    if year_first(edit ahead) is some(date) {
      other = Found { date, start: line.at, end: ahead.at }
      return found.date.precision is not :day or is_beyond_doubt(text, other)
    }

    line.pass()
  }

  false
}

// A year-first date only seems to start in "4 March 2026-6-7pm", "04-03-2026-18-30" and
// "03-01-2026-03-31-2026".
fn is_beyond_doubt(text: Str, found: Found) -> Bool {
  ends_range =
    year_after(Scanner { text, at: found.end }) is some(year) and 0 <= year - found.date.year <= 1
  found.end - found.start >= "2026-03-04".size and found.date.date() is not none and not ends_range
}

// Reads a date, with any time that comes right after it.
fn date_at(line: Scanner) -> Found? {
  found = try form_at(line)
  if not found.date.lacks_time() { return found }
  var ahead = Scanner { ..line, at: found.end }
  clock = time_after(edit ahead) else file_time_after(found.date, edit ahead)
  Found { date: Written { ..found.date, clock }, start: found.start, end: ahead.at }
}

// Reads a date, with a time that may be further off, as in 2021-03-04 - 18:30. This isn't part of
// date_at, so that in "6pm, 4 March 2021 - 7pm, 5 March 2021" each date keeps the time before it.
fn date_then_time(line: Scanner) -> Found? {
  found = try date_at(line)
  if not found.date.lacks_time() { return found }
  var ahead = Scanner { ..line, at: found.end }
  skip_far_lead(edit ahead)
  clock = time_after(edit ahead) else return found
  ahead.mark(")")
  Found { date: Written { ..found.date, clock }, start: found.start, end: ahead.at }
}

// Reads 6:30 PM, 4 March 2021 or 18:30 on 2021-03-04, if that date has no time of its own.
fn time_then_date(line: Scanner) -> Found? {
  if not may_start_a_time(line) { return none }
  var ahead = copy line
  clock = try read_times(edit ahead)?.start
  skip_between(edit ahead)
  found = try date_at(ahead)
  if not found.date.lacks_time() { return none }
  Found { date: Written { ..found.date, clock }, start: line.at, end: found.end }
}

// Reads the range or the time after a date, and leaves to the next date whatever is its own.
fn time_after(edit line: Scanner) -> WallClock? {
  var ahead = copy line
  times = try read_times(edit ahead)
  if times.end_at is some(at) {
    end = Scanner { ..line, at }
    if has_date_before(end, ahead.at) or (may_start_a_time(end) and is_timeless_date_next(ahead)) {
      return read_clock(edit line)
    }
  }

  line.at = ahead.at
  times.start
}

// Whether more than a year starts before `limit`, as one does in "7:14/03/2021".
fn has_date_before(line: Scanner, limit: Int) -> Bool {
  var ahead = copy line
  while ahead.at < limit {
    if form_at(ahead) is some(found) and found.date.precision is not :year { return true }
    ahead.pass()
  }

  false
}

// This doesn't ask whether that date's range is its own, which could hang on the whole line.
fn is_timeless_date_next(line: Scanner) -> Bool {
  var ahead = copy line
  skip_between(edit ahead)
  found = form_at(ahead) else return false
  ahead.at = found.end
  found.date.lacks_time()
    and (read_times(edit ahead)?.start else file_time_after(found.date, edit ahead)) is none
}

// After a short date such as 04.03.26, numbers of the same shape are more likely another date.
fn file_time_after(date: Written, edit line: Scanner) -> WallClock? {
  if date.has_short_year { none } else { read_file_clock(edit line) }
}

fn read_form(edit line: Scanner, form: Form) -> Written? {
  match form {
    :year_first => year_first(edit line)
    :numbers => numbers(edit line)
    :spaced_numbers => spaced_numbers(edit line)
    :day_then_month => day_then_month(edit line)
    :month_then_day => month_then_day(edit line)
    :month_and_year => month_and_year(edit line)
    :lone_year => lone_year(edit line)
  }
}

// Reads 2021-03-04, 2021/3/4, 2021.03.04 or 2021-Mar-04.
fn year_first(edit line: Scanner) -> Written? {
  year = try line.sized_number(4, 4)
  separator = try line.mark("-/.")
  named = read_month(edit line)
  month = named else try line.sized_number(1, 2)
  if line.mark("-/.") != separator { return none }
  date = Written { year, month, day: try line.sized_number(1, 2) }

  // In "IMG_1234-Mar-04-2026" the year comes last.
  if named is not none and not is_recent(date) and year_after(line) is not none { return none }
  date
}

fn year_after(line: Scanner) -> Int? {
  var ahead = copy line
  _ = try ahead.mark("-/.")
  ahead.sized_number(4, 4)
}

// Reads 3/4/2021, 03.04.21, 2021-03 or 3/2021.
fn numbers(edit line: Scanner) -> Written? {
  follows_dotted_number = line.text.bytes[..line.at] is [.., '0'..='9', '.']
  first = try line.number()
  separator = "{Char(try line.mark("-/."))}"
  second = try line.number()
  third = if line.is_joined_ahead() and line.mark(separator) is not none {
    line.number()
  } else {
    none
  }

  // With dots, a short date is more likely a version unless it's written in full, and more likely
  // part of an address or a phone number if the numbers go on.
  goes_on = follows_dotted_number or line.text.bytes[line.at..] is ['.', '0'..='9', ..]
  may_be_short = separator != "." or (first.digits + second.digits == 4 and not goes_on)

  (a, b, c) = (first.value, second.value, third?.value else 0)
  match (first.digits, second.digits, third?.digits else 0) {
    (1 | 2, 1 | 2, 4) => Written { year: c, month: b, day: a, is_ambiguous: true }
    (1 | 2, 1 | 2, 2) if may_be_short => Written {
      year: full_year(c),
      month: b,
      day: a,
      is_ambiguous: true,
      has_short_year: true,
    }
    // Two numbers with a dot are more likely a price.
    (4, 2, 0) if separator != "." => Written { year: a, month: b, precision: :month }
    (1 | 2, 4, 0) if separator == "/" => Written { year: b, month: a, precision: :month }
    else => none
  }
}

// Reads 4. 3. 2021.
fn spaced_numbers(edit line: Scanner) -> Written? {
  if is_within_clock(line) { return none }
  day = try read_ordinal(edit line)
  month = try read_ordinal(edit line)
  Written { year: try line.sized_number(4, 4), month, day, is_ambiguous: true }
}

fn read_ordinal(edit line: Scanner) -> Int? {
  number = try line.sized_number(1, 2)
  if not line.symbol([". "]) { return none }
  line.skip(" ")
  number
}

// Reads 4 March 2021, 4th of March, 2021 or 4-Mar-21.
fn day_then_month(edit line: Scanner) -> Written? {
  if is_within_clock(line) { return none }
  day = try read_day(edit line)
  is_dashed = line.mark("-/") is not none
  line.skip(". ")
  if line.word(["of"]) { line.skip(" ") }
  month = try read_month(edit line)
  line.skip("-/., ")
  if line.sized_number(4, 4) is some(year) { return Written { year, month, day } }
  if not is_dashed { return none }
  Written { year: full_year(try line.sized_number(2, 2)), month, day, has_short_year: true }
}

// Reads March 4th, 2021, or Mar 4 14:05:09 2021 as git writes it. The date command puts a zone's
// name before that year.
fn month_then_day(edit line: Scanner) -> Written? {
  month = try read_month(edit line)
  line.skip("-/. ")
  day = try read_day(edit line)
  times = read_times(edit line)
  var clock = times?.start
  if clock is not none { skip_zone_name(edit line) }
  line.skip("-/, ")
  year = try line.sized_number(4, 4)

  // The year of "Mar 4 6-7pm 2021-03-05" is another date's.
  if times?.end_at is not none and line.is_joined_ahead() { return none }
  if edit clock is some(it) and read_zone(edit line) is some(minutes) { it.zone_minutes = minutes }
  Written { year, month, day, clock }
}

// Reads March 2021, but not the start of "Aunt May, 2021-03-04".
fn month_and_year(edit line: Scanner) -> Written? {
  month = try read_month(edit line)
  line.skip("-., ")
  year = try line.sized_number(4, 4)
  if line.is_joined_ahead() { return none }
  Written { year, month, precision: :month }
}

fn lone_year(edit line: Scanner) -> Written? {
  if line.is_joined_behind() { return none }
  year = try line.sized_number(4, 4)
  if line.is_joined_ahead() { return none }
  Written { year, precision: :year }
}

// Reads the seconds or the milliseconds since 1970, which have to be alone on their line.
fn unix_time(text: Str) -> Written? {
  if text.size != 10 and text.size != 13 { return none }
  count = try text.parse_digits(10)
  written.in_utc(Moment.from_ms(if text.size == 10 { count * 1000 } else { count }))
}

fn read_day(edit line: Scanner) -> Int? {
  day = try line.sized_number(1, 2)
  line.word(["st", "nd", "rd", "th"])
  day
}

const short_months: [Str; 12] = [
  "jan", "feb", "mar", "apr", "may", "jun", "jul", "aug", "sep", "oct", "nov", "dec",
]

fn read_month(edit line: Scanner) -> Int? {
  if line.word(["sept"]) { return 9 }
  1 + (line.word_among(time.month_names) else try line.word_among(short_months))
}

// Two digits stand for a year from 1969 to 2068, as they do in POSIX.
fn full_year(two_digits: Int) -> Int {
  two_digits + if two_digits < 69 { 2000 } else { 1900 }
}
