// Reads one date, in the forms that people and programs write them.
import time
import ./clock { is_within_clock, read_times, read_zone, skip_zone_name }
import ./scanner { Scanner }
import ./written { Written }

// These go from the most precise to the least.
pub type Form =
  | year_first
  | numbers
  | spaced_numbers
  | day_then_month
  | month_then_day
  | month_and_year
  | lone_year

// Where a date has its year, for years.stet to tell whether that's another date's.
pub type YearPlace =
  | before_number               // 2021-03-04
  | before_name                 // 2021-Mar-04
  | after_range(year_end: Int)  // Mar 4 6-7pm 2021, which a zone may follow
  | after_month                 // March 2021
  | alone                       // 2021
  | elsewhere

// A date as one form would have it.
pub data Candidate { date: Written, year_place: YearPlace = :elsewhere }

pub fn read_form(edit line: Scanner, form: Form) -> Candidate? {
  match form {
    :year_first => year_first(edit line)
    :numbers => Candidate { date: try numbers(edit line) }
    :spaced_numbers => Candidate { date: try spaced_numbers(edit line) }
    :day_then_month => Candidate { date: try day_then_month(edit line) }
    :month_then_day => month_then_day(edit line)
    :month_and_year => month_and_year(edit line)
    :lone_year => lone_year(edit line)
  }
}

// Reads 2021-03-04, 2021/3/4, 2021.03.04 or 2021-Mar-04.
fn year_first(edit line: Scanner) -> Candidate? {
  year = try line.sized_number(4, 4)
  separator = try line.mark("-/.")
  named = read_month(edit line)
  month = named else try line.sized_number(1, 2)
  if line.mark("-/.") != separator { return none }
  date = Written { year, month, day: try line.sized_number(1, 2) }
  Candidate { date, year_place: if named is none { :before_number } else { :before_name } }
}

// Reads 3/4/2021, 03.04.21, 2021-03 or 3/2021.
fn numbers(edit line: Scanner) -> Written? {
  follows_dotted_number = line.text.bytes[..line.at] is [.., '0'..='9', '.']
  first = try line.number()
  separator = "{Char(try line.mark("-/."))}"
  second = try line.number()
  third = if line.is_joined_ahead() and line.mark(separator) is not none {
    line.number()
  } else {
    none
  }

  // With dots, a short date is more likely a version unless it's written in full, and more likely
  // part of an address or a phone number if the numbers go on.
  goes_on = follows_dotted_number or line.text.bytes[line.at..] is ['.', '0'..='9', ..]
  may_be_short = separator != "." or (first.digits + second.digits == 4 and not goes_on)

  (a, b, c) = (first.value, second.value, third?.value else 0)
  match (first.digits, second.digits, third?.digits else 0) {
    (1 | 2, 1 | 2, 4) => Written { year: c, month: b, day: a, is_ambiguous: true }
    (1 | 2, 1 | 2, 2) if may_be_short => Written {
      year: full_year(c),
      month: b,
      day: a,
      is_ambiguous: true,
      has_short_year: true,
    }
    // Two numbers with a dot are more likely a price.
    (4, 2, 0) if separator != "." => Written { year: a, month: b, precision: :month }
    (1 | 2, 4, 0) if separator == "/" => Written { year: b, month: a, precision: :month }
    else => none
  }
}

// Reads 4. 3. 2021.
fn spaced_numbers(edit line: Scanner) -> Written? {
  if is_within_clock(line) { return none }
  day = try read_ordinal(edit line)
  month = try read_ordinal(edit line)
  Written { year: try line.sized_number(4, 4), month, day, is_ambiguous: true }
}

fn read_ordinal(edit line: Scanner) -> Int? {
  number = try line.sized_number(1, 2)
  if not line.symbol([". "]) { return none }
  line.skip(" ")
  number
}

// Reads 4 March 2021, 4th of March, 2021 or 4-Mar-21.
fn day_then_month(edit line: Scanner) -> Written? {
  if is_within_clock(line) { return none }
  day = try read_day(edit line)
  is_dashed = line.mark("-/") is not none
  line.skip(". ")
  if line.word(["of"]) { line.skip(" ") }
  month = try read_month(edit line)
  line.skip("-/., ")
  if line.sized_number(4, 4) is some(year) { return Written { year, month, day } }
  if not is_dashed { return none }
  Written { year: full_year(try line.sized_number(2, 2)), month, day, has_short_year: true }
}

// Reads March 4th, 2021, or Mar 4 14:05:09 2021 as git writes it. The date command puts a zone's
// name before that year.
fn month_then_day(edit line: Scanner) -> Candidate? {
  month = try read_month(edit line)
  line.skip("-/. ")
  day = try read_day(edit line)
  times = read_times(edit line)
  var clock = times?.start
  if clock is not none { skip_zone_name(edit line) }
  line.skip("-/, ")
  year = try line.sized_number(4, 4)
  year_place: YearPlace = if times?.end_at is none { :elsewhere } else { :after_range(line.at) }
  if edit clock is some(it) and read_zone(edit line) is some(minutes) { it.zone_minutes = minutes }
  Candidate { date: Written { year, month, day, clock }, year_place }
}

// Reads March 2021.
fn month_and_year(edit line: Scanner) -> Candidate? {
  month = try read_month(edit line)
  line.skip("-., ")
  year = try line.sized_number(4, 4)
  Candidate { date: Written { year, month, precision: :month }, year_place: :after_month }
}

fn lone_year(edit line: Scanner) -> Candidate? {
  year = try line.sized_number(4, 4)
  Candidate { date: Written { year, precision: :year }, year_place: :alone }
}

fn read_day(edit line: Scanner) -> Int? {
  day = try line.sized_number(1, 2)
  line.word(["st", "nd", "rd", "th"])
  day
}

const short_months: [Str; 12] = [
  "jan", "feb", "mar", "apr", "may", "jun", "jul", "aug", "sep", "oct", "nov", "dec",
]

fn read_month(edit line: Scanner) -> Int? {
  if line.word(["sept"]) { return 9 }
  1 + (line.word_among(time.month_names) else try line.word_among(short_months))
}

// Two digits stand for a year from 1969 to 2068, as they do in POSIX.
fn full_year(two_digits: Int) -> Int {
  two_digits + if two_digits < 69 { 2000 } else { 1900 }
}
