// Reads one date, in the forms that people and programs write them.
import time
import ./clock { is_within_clock, read_times, read_zone, skip_zone_name }
import ./scanner { Scanner }
import ./written { Written }

// `start` and `end` are where the date is in its line, in bytes.
pub data Found { date: Written, start: Int, end: Int }

type Form =
  | year_first
  | numbers
  | spaced_numbers
  | day_then_month
  | month_then_day
  | month_and_year
  | lone_year

// Reads the date that starts here, and no time beside it. The forms are tried from the most precise
// to the least.
pub fn date_alone(line: Scanner) -> Found? {
  for form in Form.all {
    var ahead = copy line
    date = read_form(edit ahead, form) else continue
    found = Found { date, start: line.at, end: ahead.at }
    if form is :year_first or not takes_anothers_year(line.text, found) { return found }
  }

  none
}

// In "camera1/2026-01-08" the year is the whole date's, so 1/2026 is no month.
fn takes_anothers_year(text: Str, found: Found) -> Bool {
  var line = Scanner { text, at: found.start }
  while line.at < found.end {
    var ahead = copy line
    if year_first(edit ahead) is some(date) {
      other = Found { date, start: line.at, end: ahead.at }
      return found.date.precision is not :day or is_beyond_doubt(text, other)
    }

    line.pass()
  }

  false
}

// A year-first date only seems to start in "4 March 2026-6-7pm", "04-03-2026-18-30" and
// "03-01-2026-03-31-2026".
fn is_beyond_doubt(text: Str, found: Found) -> Bool {
  ends_range =
    year_after(Scanner { text, at: found.end }) is some(year) and 0 <= year - found.date.year <= 1
  found.end - found.start >= "2026-03-04".size and found.date.date() is not none and not ends_range
}

fn read_form(edit line: Scanner, form: Form) -> Written? {
  match form {
    :year_first => year_first(edit line)
    :numbers => numbers(edit line)
    :spaced_numbers => spaced_numbers(edit line)
    :day_then_month => day_then_month(edit line)
    :month_then_day => month_then_day(edit line)
    :month_and_year => month_and_year(edit line)
    :lone_year => lone_year(edit line)
  }
}

// Reads 2021-03-04, 2021/3/4, 2021.03.04 or 2021-Mar-04.
pub fn year_first(edit line: Scanner) -> Written? {
  year = try line.sized_number(4, 4)
  separator = try line.mark("-/.")
  named = read_month(edit line)
  month = named else try line.sized_number(1, 2)
  if line.mark("-/.") != separator { return none }
  date = Written { year, month, day: try line.sized_number(1, 2) }

  // In "IMG_1234-Mar-04-2026" the year comes last.
  if named is not none and not date.is_recent() and year_after(line) is not none { return none }
  date
}

fn year_after(line: Scanner) -> Int? {
  var ahead = copy line
  _ = try ahead.mark("-/.")
  ahead.sized_number(4, 4)
}

// Reads 3/4/2021, 03.04.21, 2021-03 or 3/2021.
fn numbers(edit line: Scanner) -> Written? {
  follows_dotted_number = line.text.bytes[..line.at] is [.., '0'..='9', '.']
  first = try line.number()
  separator = "{Char(try line.mark("-/."))}"
  second = try line.number()
  third = if line.is_joined_ahead() and line.mark(separator) is not none {
    line.number()
  } else {
    none
  }

  // With dots, a short date is more likely a version unless it's written in full, and more likely
  // part of an address or a phone number if the numbers go on.
  goes_on = follows_dotted_number or line.text.bytes[line.at..] is ['.', '0'..='9', ..]
  may_be_short = separator != "." or (first.digits + second.digits == 4 and not goes_on)

  (a, b, c) = (first.value, second.value, third?.value else 0)
  match (first.digits, second.digits, third?.digits else 0) {
    (1 | 2, 1 | 2, 4) => Written { year: c, month: b, day: a, is_ambiguous: true }
    (1 | 2, 1 | 2, 2) if may_be_short => Written {
      year: full_year(c),
      month: b,
      day: a,
      is_ambiguous: true,
      has_short_year: true,
    }
    // Two numbers with a dot are more likely a price.
    (4, 2, 0) if separator != "." => Written { year: a, month: b, precision: :month }
    (1 | 2, 4, 0) if separator == "/" => Written { year: b, month: a, precision: :month }
    else => none
  }
}

// Reads 4. 3. 2021.
fn spaced_numbers(edit line: Scanner) -> Written? {
  if is_within_clock(line) { return none }
  day = try read_ordinal(edit line)
  month = try read_ordinal(edit line)
  Written { year: try line.sized_number(4, 4), month, day, is_ambiguous: true }
}

fn read_ordinal(edit line: Scanner) -> Int? {
  number = try line.sized_number(1, 2)
  if not line.symbol([". "]) { return none }
  line.skip(" ")
  number
}

// Reads 4 March 2021, 4th of March, 2021 or 4-Mar-21.
fn day_then_month(edit line: Scanner) -> Written? {
  if is_within_clock(line) { return none }
  day = try read_day(edit line)
  is_dashed = line.mark("-/") is not none
  line.skip(". ")
  if line.word(["of"]) { line.skip(" ") }
  month = try read_month(edit line)
  line.skip("-/., ")
  if line.sized_number(4, 4) is some(year) { return Written { year, month, day } }
  if not is_dashed { return none }
  Written { year: full_year(try line.sized_number(2, 2)), month, day, has_short_year: true }
}

// Reads March 4th, 2021, or Mar 4 14:05:09 2021 as git writes it. The date command puts a zone's
// name before that year.
fn month_then_day(edit line: Scanner) -> Written? {
  month = try read_month(edit line)
  line.skip("-/. ")
  day = try read_day(edit line)
  times = read_times(edit line)
  var clock = times?.start
  if clock is not none { skip_zone_name(edit line) }
  line.skip("-/, ")
  year = try line.sized_number(4, 4)

  // The year of "Mar 4 6-7pm 2021-03-05" is another date's.
  if times?.end_at is not none and line.is_joined_ahead() { return none }
  if edit clock is some(it) and read_zone(edit line) is some(minutes) { it.zone_minutes = minutes }
  Written { year, month, day, clock }
}

// Reads March 2021, but not the start of "Aunt May, 2021-03-04".
fn month_and_year(edit line: Scanner) -> Written? {
  month = try read_month(edit line)
  line.skip("-., ")
  year = try line.sized_number(4, 4)
  if line.is_joined_ahead() { return none }
  Written { year, month, precision: :month }
}

fn lone_year(edit line: Scanner) -> Written? {
  if line.is_joined_behind() { return none }
  year = try line.sized_number(4, 4)
  if line.is_joined_ahead() { return none }
  Written { year, precision: :year }
}

fn read_day(edit line: Scanner) -> Int? {
  day = try line.sized_number(1, 2)
  line.word(["st", "nd", "rd", "th"])
  day
}

const short_months: [Str; 12] = [
  "jan", "feb", "mar", "apr", "may", "jun", "jul", "aug", "sep", "oct", "nov", "dec",
]

fn read_month(edit line: Scanner) -> Int? {
  if line.word(["sept"]) { return 9 }
  1 + (line.word_among(time.month_names) else try line.word_among(short_months))
}

// Two digits stand for a year from 1969 to 2068, as they do in POSIX.
fn full_year(two_digits: Int) -> Int {
  two_digits + if two_digits < 69 { 2000 } else { 1900 }
}
