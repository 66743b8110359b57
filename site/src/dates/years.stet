// Settles which form a date is read in, which comes down to which date owns a year.
import ./forms { Form, YearPlace, read_form }
import ./scanner { Scanner }
import ./written { Found }

// Reads the date that starts here, and no time beside it. Its form is the most precise one that
// fits and takes no other date's year.
pub fn date_alone(line: Scanner) -> Found? {
  for form in Form.all {
    if date_in_form(line, form) is some(found) { return found }
  }

  none
}

pub fn year_first_date(line: Scanner) -> Found? { date_in_form(line, :year_first) }

fn date_in_form(line: Scanner, form: Form) -> Found? {
  var ahead = copy line
  candidate = try read_form(edit ahead, form)
  found = Found { date: candidate.date, start: line.at, end: ahead.at }
  if owns_year(line.text, found, candidate.year_place) { found } else { none }
}

fn owns_year(text: Str, found: Found, year_place: YearPlace) -> Bool {
  (before, after) = (Scanner { text, at: found.start }, Scanner { text, at: found.end })
  match year_place {
    :before_number => true
    // In "IMG_1234-Mar-04-2026" the year comes last.
    :before_name => found.date.is_recent() or year_after(after) is none
    // A year that goes on into more numbers is theirs, as in "Mar 4 6-7pm 2021-03-05" and
    // "Aunt May, 2021-03".
    :after_range(year_end) if Scanner { text, at: year_end }.is_joined_ahead() => false
    :after_month if after.is_joined_ahead() => false
    :alone if before.is_joined_behind() or after.is_joined_ahead() => false
    else => not yields_to_year_first(text, found)
  }
}

// In "camera1/2026-01-08" the year is the whole date's, so 1/2026 is no month.
fn yields_to_year_first(text: Str, found: Found) -> Bool {
  var line = Scanner { text, at: found.start }
  while line.at < found.end {
    if year_first_date(line) is some(other) {
      return found.date.precision is not :day or is_beyond_doubt(text, other)
    }

    line.pass()
  }

  false
}

// A year-first date only seems to start in "4 March 2026-6-7pm", "04-03-2026-18-30" and
// "03-01-2026-03-31-2026".
fn is_beyond_doubt(text: Str, found: Found) -> Bool {
  ends_range =
    year_after(Scanner { text, at: found.end }) is some(year) and 0 <= year - found.date.year <= 1
  found.end - found.start >= "2026-03-04".size and found.date.date() is not none and not ends_range
}

fn year_after(line: Scanner) -> Int? {
  var ahead = copy line
  _ = try ahead.mark("-/.")
  ahead.sized_number(4, 4)
}
