// Finds the dates in one line, each with its time.
import ./hashes { hide_hashes }
import ./joining { date_with_time, pass_bare_start }
import ./scanner { Scanner }
import ./written { Found, Written }

pub fn find_dates(text: Str) -> List<Found> {
  if unix_time(text.trim()) is some(date) { return [Found { date, start: 0, end: text.size }] }

  if hide_hashes(text) is some(hidden) { scan(hidden) } else { scan(text) }
}

fn scan(text: Str) -> List<Found> {
  var found = List<Found>(), line = Scanner { text }
  while not line.is_done() {
    if date_with_time(line) is some(next) {
      line.at = next.end
      if next.date.lacks_time() { pass_bare_start(edit line) }
      found.push(next)
    } else {
      line.pass()
    }
  }

  found
}

// Reads the seconds or the milliseconds since 1970, which have to be alone on their line.
fn unix_time(text: Str) -> Written? {
  if text.size != 10 and text.size != 13 { return none }
  count = try text.parse_digits(10)
  written.in_utc(Moment.from_ms(if text.size == 10 { count * 1000 } else { count }))
}
