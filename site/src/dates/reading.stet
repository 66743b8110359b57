// Turns pasted text into events, and says which lines it couldn't use.
import time { Date }
import ../rules/stairway { Instant }
import ./finding { find_dates }
import ./written { Found, Order }

// `day` and `ms_since_midnight` are as they were written, whatever the zone. `when` spells them
// out, and `note` is the rest of the line.
pub data Event { at: Instant, day: Date, ms_since_midnight: Int, when: Text, note: Text }

pub table Fault | explanation: Str {
  no_date       | "has no date"
  no_such_date  | "has a date that doesn't exist"
  only_a_year   | "has only a year, among fuller dates"
}

pub data Problem { key line_number: Int, line: Text, fault: Fault }

// Which dates count on a line that has several, such as a spreadsheet's row.
pub table Pick | label: Str {
  all_dates    | "Every date"
  first_date   | "The first"
  last_date    | "The last"
}

// `order` is the listener's own choice. Without one, the dates decide, or else `usual_order` does.
pub data Choices { order: Order? = none, usual_order: Order = :day_first, pick: Pick = :all_dates }

pub type Reading {
  pub readonly events: List<Event>,
  pub readonly problems: List<Problem>,
  // This is none if no date could be read two ways.
  pub readonly order: Order?,
  pub readonly has_crowded_lines: Bool,
  pub readonly has_only_years: Bool,
}
  claim every i in 1..@events.size { @events[i - 1].at <= @events[i].at }

pub fn read_text(text: Str, choices: Choices) -> Reading {
  plain = with_plain_spaces(text)
  lines = plain.lines()
  found = lines.map(line => find_dates(line))
  everything = found.flat_map(dates => dates)
  has_only_years = everything.all(is_year) and not everything.is_empty()
  order = choices.order else likely_order(everything) else choices.usual_order

  var events = List<Event>(), problems = List<Problem>(), has_crowded_lines = false
  for i, line in lines {
    if line.is_blank() { continue }

    // Among fuller dates, four digits are more likely a title or a count than a year.
    dates = found[i].filter(it => has_only_years or not is_year(it))
    if dates.size > 1 { has_crowded_lines = true }
    picked = pick(dates, choices.pick)
    made = events_of(picked, order, without_dates(line, dates))
    if fault_of(found[i].size, picked.size, made.size) is some(fault) {
      problems.push(Problem { line_number: i + 1, line: shortened(line), fault })
    }

    events.append(made)
  }

  events.sort_by(event => event.at)
  shown_order = if everything.any(it => it.date.is_ambiguous) { order } else { none }
  Reading { events, problems, order: shown_order, has_crowded_lines, has_only_years }
}

// Quotes the first line that isn't blank.
pub fn first_line(text: Str) -> Text? {
  rest = with_plain_spaces(text)
  if rest.is_blank() { none } else { shortened(rest.trim().cut('\n').0) }
}

// Date formatters write no-break, narrow and thin spaces, which look like plain ones.
fn with_plain_spaces(text: Str) -> Text {
  text.replace("\u{a0}", " ").replace("\u{202f}", " ").replace("\u{2009}", " ")
}

fn is_year(found: Found) -> Bool { found.date.precision is :year }

// A number from 13 to 31 can only be a day, so beside a month it tells which comes first.
fn tells_order(day: Int, month: Int) -> Bool { 13 <= day <= 31 and 1 <= month <= 12 }

fn likely_order(dates: [Found]) -> Order? {
  days_first = dates.count(it => it.date.is_ambiguous and tells_order(it.date.day, it.date.month))
  days_second = dates.count(it => it.date.is_ambiguous and tells_order(it.date.month, it.date.day))
  if days_first == days_second { return none }
  if days_first > days_second { :day_first } else { :month_first }
}

fn pick(dates: [Found], which: Pick) -> [Found] {
  if dates.is_empty() { return dates }
  match which {
    :all_dates => dates
    :first_date => dates[..1]
    :last_date => dates[dates.size - 1..]
  }
}

fn events_of(dates: [Found], order: Order, note: Str) -> List<Event> {
  dates.filter_map(found => {
    date = found.date.in_order(order)
    Event {
      at: try date.instant(),
      day: try date.date(),
      ms_since_midnight: date.ms_since_midnight(),
      when: date.text(),
      note,
    }
  })
}

fn fault_of(found: Int, picked: Int, made: Int) -> Fault? {
  if found == 0 { return :no_date }
  if picked == 0 { return :only_a_year }
  if made < picked { :no_such_date } else { none }
}

const separators = ascii_set(" \t,;:|-\"")

fn without_dates(line: Str, dates: [Found]) -> Text {
  var pieces = List<Text>(), from = 0
  for date in dates {
    pieces.push(without_separators(line.bytes[from..date.start]))
    from = date.end
  }

  pieces.push(without_separators(line.bytes[from..]))
  shortened(pieces.filter(piece => not piece.is_empty()).join(" "))
}

fn without_separators(piece: [u8]) -> Text {
  last = piece.find_last_where(byte => not separators.has(byte)) else return ""
  piece[piece.skip(0, separators)..last + 1].utf8_lossy()
}

const longest_quote = 60

fn shortened(text: Str) -> Text {
  trimmed = text.trim()
  if trimmed.size <= longest_quote { trimmed } else { "{trimmed.first_bytes(longest_quote)}…" }
}
