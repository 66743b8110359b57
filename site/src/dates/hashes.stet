// Hides the hashes and UUIDs in a line, whose digits and letters can spell a date by chance.
import ./scanner { Scanner }
import ./years { date_alone, year_first_date }

// `start` and `end` are where it is in its line, in bytes.
data Hash { start: Int, end: Int }

const hex = ascii_set("0123456789abcdefABCDEF")
const word = ascii_set_where(c => c is '0'..='9' | 'a'..='z' | 'A'..='Z')

// Git shortens a hash to this.
const shortest = 7

// No word has this many hex digits in a row by accident, as "typeface04Mar2026" has seven.
const surely_a_hash = 16

// A word of these means nothing to any reader.
const filler = 'x'

// Writes over each hash, so that every date keeps its place. This is none if the line has no hash.
pub fn hide_hashes(text: Str) -> Text? {
  hashes = find_hashes(text)
  if hashes.is_empty() { return none }
  var hidden = concat([text])
  for hash in hashes { hidden[hash.start..hash.end].fill(filler) }
  uncover_year_first_dates(text, edit hidden)
  hidden.utf8_lossy()
}

// The words in "cafe2026-03-04" and "1850-03-04added" only look like hashes.
fn uncover_year_first_dates(text: Str, edit hidden: [u8]) {
  var line = Scanner { text }
  while not line.is_done() {
    if year_first_date(line) is some(it) and (it.date.is_recent() or hidden[it.start] != filler) {
      for at in it.start..it.end { hidden[at] = text[at] }
    }

    line.pass()
  }
}

fn find_hashes(text: Str) -> List<Hash> {
  line = text.bytes
  var found = List<Hash>(), at = 0
  while at < line.size {
    end = line.skip(at, hex)
    if end - at >= 8 and end_of_uuid(line, end) is some(last) {
      found.push(Hash { start: end - 8, end: last })
      at = last
    } else {
      if end - at >= shortest and hash_of(line, at, end) is some(hash) {
        if not is_just_a_date(text, hash) { found.push(hash) }
      }

      at = end + 1
    }
  }

  found
}

// Passes over the four groups that follow a UUID's first.
fn end_of_uuid(line: [u8], first_end: Int) -> Int? {
  var at = first_end
  for size in [4, 4, 4, 12] {
    if line.get(at) != '-' or line.skip(at + 1, hex) < at + 1 + size { return none }
    at += 1 + size
  }

  at
}

// Tells whether a run of hex digits is a hash. With no letter it's a number, such as a second's
// fraction, and 04Dec1850 has letters of both cases.
fn hash_of(line: [u8], start: Int, end: Int) -> Hash? {
  run = line[start..end]
  (has_small, has_capital) = (run.any(c => c is 'a'..='f'), run.any(c => c is 'A'..='F'))

  // Programs write 0x before hex digits, and git writes g.
  before = line[..start].strip_suffix("0x") else line[..start].strip_suffix("g") else line[..start]
  is_whole_word = not is_in_word(before.last()) and not is_in_word(line.get(end))
  if is_whole_word and has_small != has_capital { return Hash { start: before.size, end } }
  if run.size >= surely_a_hash and (has_small or has_capital) { Hash { start, end } } else { none }
}

// 04dec2026 is more likely a date than a hash, and 9dec3665 isn't.
fn is_just_a_date(text: Str, hash: Hash) -> Bool {
  date_alone(Scanner { text, at: hash.start }) is some(found)
    and found.end == hash.end
    and found.date.is_recent()
}

fn is_in_word(byte: u8?) -> Bool { byte is some(it) and word.has(it) }
