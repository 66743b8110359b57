// Finds the dates in one line, each with its time.
import ./forms { Found, date_alone, is_recent, year_first }
import ./hashes { Hash, find_hashes }
import ./joining { date_with_time, pass_bare_start }
import ./scanner { Scanner }
import ./written { Written }

pub fn find_dates(text: Str) -> List<Found> {
  if unix_time(text.trim()) is some(date) { return [Found { date, start: 0, end: text.size }] }

  hashes = find_hashes(text)
  if hashes.is_empty() { scan(text) } else { scan(without_hashes(text, hashes)) }
}

// Writes over each hash with letters that mean nothing, so that every date keeps its place.
fn without_hashes(text: Str, hashes: [Hash]) -> Text {
  var bytes = concat([text])
  for hash in hashes {
    is_a_date = date_alone(Scanner { text, at: hash.start }) is some(found)
      and found.end == hash.end
      and is_recent(found.date)
    if not is_a_date { bytes[hash.start..hash.end].fill('x') }
  }

  // The words in "cafe2026-03-04" and "1850-03-04added" only look like hashes.
  var line = Scanner { text }
  while not line.is_done() {
    var ahead = copy line
    if year_first(edit ahead) is some(date) and (is_recent(date) or bytes[line.at] != 'x') {
      for at in line.at..ahead.at { bytes[at] = text[at] }
    }

    line.pass()
  }

  bytes.utf8_lossy()
}

fn scan(text: Str) -> List<Found> {
  var found = List<Found>(), line = Scanner { text }
  while not line.is_done() {
    if date_with_time(line) is some(next) {
      line.at = next.end
      if next.date.lacks_time() { pass_bare_start(edit line) }
      found.push(next)
    } else {
      line.pass()
    }
  }

  found
}

// Reads the seconds or the milliseconds since 1970, which have to be alone on their line.
fn unix_time(text: Str) -> Written? {
  if text.size != 10 and text.size != 13 { return none }
  count = try text.parse_digits(10)
  written.in_utc(Moment.from_ms(if text.size == 10 { count * 1000 } else { count }))
}
