// Joins a date to the time beside it. A time that's close after the date comes first, then one
// that's before it, and then one that's further off after it.
import ./clock { WallClock, read_clock, read_file_clock, read_times }
import ./leads { may_start_a_time, skip_between, skip_far_lead }
import ./scanner { Scanner }
import ./written { Found, Written }
import ./years { date_alone }

// Reads the date that starts here, or the time that starts here and its date.
pub fn date_with_time(line: Scanner) -> Found? {
  date_with_close_or_far_time(line) else date_with_time_before(line)
}

// Reads 2021-03-04 at 18:30 or 2021-03-04_18-30-00, or else the date alone.
fn date_with_close_time(line: Scanner) -> Found? {
  found = try date_alone(line)
  if not found.date.lacks_time() { return found }
  var ahead = Scanner { ..line, at: found.end }
  clock = time_after(edit ahead) else file_time_after(found.date, edit ahead)
  Found { date: Written { ..found.date, clock }, start: found.start, end: ahead.at }
}

// Also reads 2021-03-04 - 18:30.
fn date_with_close_or_far_time(line: Scanner) -> Found? {
  found = try date_with_close_time(line)
  if not found.date.lacks_time() { return found }
  var ahead = Scanner { ..line, at: found.end }
  skip_far_lead(edit ahead)
  clock = time_after(edit ahead) else return found
  ahead.mark(")")
  Found { date: Written { ..found.date, clock }, start: found.start, end: ahead.at }
}

// Reads 6:30 PM, 4 March 2021 or 18:30 on 2021-03-04, if that date has no close time. A far one
// doesn't count, so in "6pm, 4 March 2021 - 7pm, 5 March 2021" each date keeps the time before it.
fn date_with_time_before(line: Scanner) -> Found? {
  if not may_start_a_time(line) { return none }
  var ahead = copy line
  clock = try read_times(edit ahead)?.start
  skip_between(edit ahead)
  found = try date_with_close_time(ahead)
  if not found.date.lacks_time() { return none }
  Found { date: Written { ..found.date, clock }, start: line.at, end: found.end }
}

// In "2021-03-04 6 - 7pm 2021-03-05" the 7pm goes with the second date, and the 6 with neither.
pub fn pass_bare_start(edit line: Scanner) {
  var ahead = copy line
  skip_far_lead(edit ahead)
  if read_times(edit ahead)?.end_at is some(end_at) { line.at = end_at }
}

// Reads the range or the time after a date, and leaves to the next date whatever is its own.
fn time_after(edit line: Scanner) -> WallClock? {
  var ahead = copy line
  times = try read_times(edit ahead)
  if times.end_at is some(at) {
    end = Scanner { ..line, at }
    if has_date_before(end, ahead.at) or (may_start_a_time(end) and is_timeless_date_next(ahead)) {
      return read_clock(edit line)
    }
  }

  line.at = ahead.at
  times.start
}

// Whether more than a year starts before `limit`, as one does in "7:14/03/2021".
fn has_date_before(line: Scanner, limit: Int) -> Bool {
  var ahead = copy line
  while ahead.at < limit {
    if date_alone(ahead) is some(found) and found.date.precision is not :year { return true }
    ahead.pass()
  }

  false
}

// This doesn't ask whether that date's range is its own, which could hang on the whole line.
fn is_timeless_date_next(line: Scanner) -> Bool {
  var ahead = copy line
  skip_between(edit ahead)
  found = date_alone(ahead) else return false
  ahead.at = found.end
  found.date.lacks_time()
    and (read_times(edit ahead)?.start else file_time_after(found.date, edit ahead)) is none
}

// After a short date such as 04.03.26, numbers of the same shape are more likely another date.
fn file_time_after(date: Written, edit line: Scanner) -> WallClock? {
  if date.has_short_year { none } else { read_file_clock(edit line) }
}
