import time
import ./support/hearing { stairway_of, sure_whens, whens }

const day = 86_400_000

fn faults(text: Str) -> List<(Int, Fault)> {
  read_text(text, Choices {}).problems.map(problem => (problem.line_number, problem.fault))
}

test "events are put in order, with their notes, and repeats are kept" {
  reading = read_text("2021-03-09 Emma\r\n\r\nDune, 2021-03-04\r\n2021-03-09 - 1984", Choices {})
  expect reading.events.map(event => event.note) == ["Dune", "Emma", "1984"]
  expect stairway_of(reading)?.gaps == [5 * day, 0]
  expect reading.problems.is_empty() and reading.order is none and not reading.has_crowded_lines
}

test "each line that's left out is reported" {
  text = "Title,Date\n2021-03-04\n\n2021-02-30\n3 Marhc 2021\n2021-03-05 2021-03-32"
  expect whens(text) == ["4 Mar 2021", "5 Mar 2021"]
  expect faults(text) == [(1, :no_date), (4, :no_such_date), (5, :only_a_year), (6, :no_such_date)]
}

test "years count when there's nothing fuller" {
  reading = read_text("1986 seen\n1910", Choices {})
  expect reading.has_only_years and reading.events.map(event => event.when) == ["1910", "1986"]
}

test "one telling date settles the order of day and month for all of them" {
  expect whens("3/4/2021\n3/25/2021") == ["4 Mar 2021", "25 Mar 2021"]
  expect whens("3/4/2021\n25/4/2021", Choices { usual_order: :month_first })
    == ["3 Apr 2021", "25 Apr 2021"]
}

test "without a telling date the usual order holds, and the listener's choice always does" {
  expect whens("3/4/2021", Choices { usual_order: :month_first }) == ["4 Mar 2021"]
  expect whens("3/4/2021\n3/25/2021", Choices { order: :day_first }) == ["3 Apr 2021"]
  expect whens("2021-03-04", Choices { order: :month_first }) == ["4 Mar 2021"]
}

test "the listener picks among a line's dates" {
  text = "2021-03-04,2021-03-09\n2021-04-01"
  expect read_text(text, Choices {}).has_crowded_lines
  expect whens(text) == ["4 Mar 2021", "9 Mar 2021", "1 Apr 2021"]
  expect whens(text, Choices { pick: :first_date }) == ["4 Mar 2021", "1 Apr 2021"]
  expect whens(text, Choices { pick: :last_date }) == ["9 Mar 2021", "1 Apr 2021"]
}

test "no events, or too many, make no stairway" {
  expect stairway_of(read_text(" \n", Choices {})) is none
  expect stairway_of(read_text("2021-03-04\n".repeat(10_000), Choices {}))?.step_count() == 10_000
  expect stairway_of(read_text("2021-03-04\n".repeat(10_001), Choices {})) is none
}

test "each line of a list becomes an event or a problem" (lines: List<time.Date?>) {
  text =
    lines.map(line => if line is some(date) { "é {date}, a note" } else { "a note" }).join("\n")
  reading = read_text(text, Choices {})
  expect reading.events.map(event => Int(event.at))
    == lines.filter_map(line => line?.start_of_day().ms()).sorted()
  expect reading.problems.size == lines.count(line => line is none)
}

test "any text can be read" (text: Text, choices: Choices) {
  reading = read_text(text, choices)
  expect reading.events.size + reading.problems.size >= text.lines().count(it => not it.is_blank())
}

table Space | written: Str {
  plain     | " "
  no_break  | "\u{a0}"
  narrow    | "\u{202f}"
  thin      | "\u{2009}"
}

// Between them, these have a space wherever one can matter.
table Piece   | written: Str {
  day_first   | "4th of March, 2026"
  month_first | "Mar 11, 2026 at 6:30 PM"
  git         | "Thu Mar 5 16:05:09 2026 +0200"
  zoned       | "2026-03-04 14:05:09 GMT"
  ambiguous   | "3/25/2026, 6 pm"
  month       | "Sept 2026"
  no_such_day | "31 April 2026"
  year        | "1953"
  unix_time   | "1614866709"
  long_note   | "- a note of nearly sixty bytes, which is not cut short,"
  space       | " "
  line_end    | " \n "
}

test "a list is read the same whichever spaces it's written with" (
  pieces: List<Piece>,
  spaces: List<Space>,
  choices: Choices,
) {
  plain = pieces.map(piece => piece.written).join(" ")
  in_turn = spaces + [Space.no_break]
  var respaced = ""
  for i, word in plain.split_text(" ") {
    if i > 0 { respaced.add(in_turn[i % in_turn.size].written) }

    respaced.add(word)
  }

  expect read_text(respaced, choices) == read_text(plain, choices)
}

test "a.m. and p.m. mean what am and pm do" {
  expect whens("Mar 4, 2026, 12:10 a.m.") == ["4 Mar 2026, 00:10"]
  expect whens("Mar 4, 2026 at 6 P.M") == ["4 Mar 2026, 18:00"]
  lunch = read_text("4 March 2026, 12:10 p.m. lunch", Choices {})
  expect lunch.events.map(event => (event.when, event.note)) == [("4 Mar 2026, 12:10", "lunch")]
}

test "a word that only starts like a.m. or p.m. is left in the note" {
  note = each("p. 12", "p.", "p.mail", "P. M. Smith", "p-m")
  reading = read_text("2026-03-04 6:30 {note}", Choices {})
  expect reading.events.map(event => (event.when, event.note)) == [("4 Mar 2026, 06:30", note)]
}

test "a time before a date is that date's, unless it has another or no day" {
  expect whens(each("6:30 PM, 4 March 2026", "[18:30, 04/03/26] Ann: hi")) == ["4 Mar 2026, 18:30"]
  expect whens("23:45, 2026-03-04 08:00") == ["4 Mar 2026, 08:00"]
  expect whens("18:30, March 2026") == ["Mar 2026"]

  // Between two dates, a time goes with the first.
  expect whens("2026-03-04 18:30, 2026-03-05") == ["4 Mar 2026, 18:30", "5 Mar 2026"]
}

test "an IP address in a web server's log isn't a date" {
  log = "172.16.10.11 - - [04/Mar/2026:18:30:00 +0000] GET /\n2026-03-05 login from 10.10.20.15"
  expect whens(log) == ["4 Mar 2026, 18:30", "5 Mar 2026"]
}

test "a code that's no date in either order doesn't turn the list's dates round" {
  expect whens("3/4/2026 sort code 40-11-22\n3/5/2026", Choices { usual_order: :month_first })
    == ["4 Mar 2026", "5 Mar 2026"]
}

type TwoDigits = Int where 0 <= it <= 99

test "numbers settle the order only if they could be a day and a month in just one" (
  first: TwoDigits,
  second: TwoDigits,
  usual_order: Order,
) {
  fits_day_first = time.Date.of(2026, second, 1) is not none and 1 <= first <= 31
  fits_month_first = time.Date.of(2026, first, 1) is not none and 1 <= second <= 31
  expected: Order = match (fits_day_first, fits_month_first) {
    (true, false) => :day_first
    (false, true) => :month_first
    else => usual_order
  }

  expect read_text("3/4/2026\n{first}-{second}-22", Choices { usual_order }).order == expected
}

test "a month's name may follow the year, and a space may follow a dot" {
  expect whens("2021-Mar-04 18:30") == ["4 Mar 2021, 18:30"]
  expect whens("14. 3. 2021\n4. 3. 2021", Choices { usual_order: :month_first })
    == ["4 Mar 2021", "14 Mar 2021"]
  expect faults("30. 2. 2021") == [(1, :no_such_date)]
}

// All that's made of a line but the quoting of it.
fn outcome(line: Str, choices: Choices) -> (List<Event>, List<Fault>, Order?) {
  reading = read_text(line, choices)
  (reading.events, reading.problems.map(problem => problem.fault), reading.order)
}

type Year = Int where 1000 <= it <= 9999
type Month = Int where 1 <= it <= 12

test "a date is read the same with a month's name or with spaces, even if it doesn't exist" (
  year: Year,
  month: Month,
  number: TwoDigits,
  choices: Choices,
) {
  name = time.month_names[month - 1]
  (written, plain) = each(
    (
      "{year}-{name.first_bytes(3)}-{number.zero_pad(2)}",
      "{year}-{month.zero_pad(2)}-{number.zero_pad(2)}",
    ),
    ("{year}/{name.upper_ascii()}/{number}", "{year}/{month}/{number}"),
    ("{number}. {month}. {year}", "{number}.{month}.{year}"),
    ("{month.zero_pad(2)}.\u{a0}{number}.  {year}", "{month}.{number}.{year}"),
  )
  for before in ["", "1. ", "Emma,", "6pm "] {
    for after in ["", ".", ",1500", " 18:30", "T18:30:00+02:00", " 14.05.09", " 2026-03-04"] {
      expect outcome("{before}{written}{after}", choices)
        == outcome("{before}{plain}{after}", choices)
    }
  }
}

test "the lines that README.md gives as misread are read as it says, with none to check" {
  expect sure_whens("2026-03-04 12:30 Amélie") == ["4 Mar 2026, 00:30"]
  expect sure_whens("2026-03-04 12:30, Amélie") == ["4 Mar 2026, 12:30"]
  expect read_text("2026-03-04 12:30:00 Zürich", Choices {}).events.map(it => it.note) == ["ürich"]
  expect sure_whens("2026-03-04,Jan,1200") == ["Jan 1200", "4 Mar 2026"]
  expect sure_whens("2026-03-04 3:00 p. m.") == ["4 Mar 2026, 03:00"]
  expect sure_whens("3000 BC") == ["3000"] and sure_whens("26-03-04") == ["26 Mar 2004"]
  expect sure_whens(each("2026-03-04 24:00", "Screenshot 2026-03-04 140509.png")) == ["4 Mar 2026"]
}
