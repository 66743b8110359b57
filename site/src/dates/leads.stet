// What may come before a time, and between a time and its date.
import ./scanner { Scanner }

// Passes over what leaves a time close to the date before it, as ", " and " from " do, and tells
// whether that was a timestamp's T.
pub fn read_close_lead(edit line: Scanner) -> Bool {
  is_timestamp = line.mark("T") is not none
  skip_pauses(edit line)
  while read_from(edit line) { skip_pauses(edit line) }
  skip_at(edit line)
  is_timestamp
}

// Passes over what puts a time further off from the date before it, as " - " and " Wed from: " do.
// A close lead may still follow.
pub fn skip_far_lead(edit line: Scanner) {
  skip_between(edit line)
  if read_from(edit line) { skip_between(edit line) }
}

// A file's time could be a short date, so a comma or a tab before it leaves it to be read as one.
pub fn skip_file_lead(edit line: Scanner) {
  if line.mark("_T") is not none { return }
  line.skip(" ")
  skip_at(edit line)
}

const weekdays: [Str; 14] = [
  "monday", "tuesday", "wednesday", "thursday", "friday", "saturday", "sunday",
  "mon", "tue", "wed", "thu", "fri", "sat", "sun",
]

// Passes over what may stand between a date and its time, whichever of them comes first.
pub fn skip_between(edit line: Scanner) {
  loop {
    line.skip(" \t,;:|_-@\"()[]")
    is_mark = line.symbol(["–", "—", "·", calendar_dot])
    if not (is_mark or line.word(weekdays) or line.word(["on"])) { return }
  }
}

// A time that follows any other byte is likely the end of something else, such as a range or a
// zone.
const before_a_time = ascii_set(" \t,;|([\"")

// Whether a time that comes before its date may start here.
pub fn may_start_a_time(line: Scanner) -> Bool {
  line.text.bytes[line.at].is_digit()
    and (line.at == 0 or before_a_time.has(line.text.bytes[line.at - 1]))
}

fn skip_pauses(edit line: Scanner) {
  line.skip(", \t")
  while line.symbol([calendar_dot]) { line.skip(", \t") }
}

// Calendars write this between a date and its time. It isn't the middle dot, which looks like it.
const calendar_dot = "⋅"

// "From" leads up to a time, so in "18:30 from 4 March 2021" it joins nothing.
fn read_from(edit line: Scanner) -> Bool { line.word(["from"]) }

fn skip_at(edit line: Scanner) {
  if line.word(["at"]) { line.skip(" ") }
}
