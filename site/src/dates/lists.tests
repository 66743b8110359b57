// A real list mixes forms, and has other numbers in its notes. This draws what happened, writes
// each line in a way of its own, and expects to read back just those events.
import time { TimeOfDay }
import ./reading { Choices, read_text }
import ./support/writing { Day, DayForm, Dial, Zone, day_text, file_time_text, instant, time_text }
import ./written { Order }

// A zone can't take one of these days off the end of the calendar. times.tests tries that.
type EarlierDay = Day where it.year < 9999

type Stamp =
  | month(Day)
  | day(Day, DayForm)
  | slashed(Day)
  | timed(Day, DayForm, TimeOfDay, Dial)
  | time_first(Day, DayForm, TimeOfDay, Dial)
  | filed(Day, DayForm, TimeOfDay, Dial)
  | zoned(EarlierDay, TimeOfDay, Zone)

// How it's written, and the instant that's meant.
fn Stamp.written(self, order: Order) -> (Text, Int) {
  match self {
    :month(day) => (
      "{time.month_names[day.month - 1]} {day.year}",
      instant(time.Date { ..day, day: 1 }, 0, 0, 0),
    )
    :day(day, form) => (day_text(day, form), instant(day, 0, 0, 0))
    :slashed(day) => {
      (first, second) = if order is :day_first {
        (day.day, day.month)
      } else {
        (day.month, day.day)
      }

      ("{first}/{second}/{day.year}", instant(day, 0, 0, 0))
    }
    :timed(day, form, at, dial) => {
      clock = time_text(at.hour, ":{at.minute.zero_pad(2)}", dial)
      ("{day_text(day, form)} at {clock}", instant(day, at.hour, at.minute, 0))
    }
    :time_first(day, form, at, dial) => {
      clock = time_text(at.hour, ":{at.minute.zero_pad(2)}", dial)
      ("{clock}, {day_text(day, form)}", instant(day, at.hour, at.minute, 0))
    }
    :filed(day, form, at, dial) => {
      clock = file_time_text(at, ".", dial)
      ("{day_text(day, form)} {clock}", instant(day, at.hour, at.minute, at.second))
    }
    :zoned(day, at, zone) => {
      clock = file_time_text(at, ":", :twenty_four_hours)
      ("{day}T{clock}{zone.text()}", zone.instant(instant(day, at.hour, at.minute, at.second)))
    }
  }
}

type Small = Int where 0 <= it <= 99
type Year = Int where 1000 <= it <= 9999

type Note =
  | nothing
  | count(u16)
  | chapter(Small)
  | title(Year)
  | distance(Small, Small)
  | price(u16, Small)
  | score(Small, Small)
  | fraction(Small, Small)
  | version(Small, Small)
  | serial(u64)
  | address(u8, Small, Small, Small)
  | phone(Small, Small, Small, Small)

fn Note.text(self) -> Text {
  match self {
    :nothing => ""
    :count(pages) => "{pages} pages"
    :chapter(number) => "chapter {number}"
    :title(year) => "{year}"
    :distance(whole, part) => "{whole}.{part} km"
    :price(dollars, cents) => "${dollars}.{cents.zero_pad(2)}"
    :score(ours, theirs) => "won {ours}-{theirs}"
    :fraction(part, whole) => "{part}/{whole} done"
    :version(minor, patch) => "v1.{minor}.{patch}"
    :serial(number) => "#{number}"
    :address(a, b, c, d) => "from {a}.{b}.{c}.{d}"
    :phone(a, b, c, d) => "tel 06.{[a, b, c, d].map(pair => pair.zero_pad(2)).join(".")}"
  }
}

table Separator | written: Str {
  space         | " "
  comma         | ", "
  cell          | ","
  tab           | "\t"
  dash          | " - "
}

type Line =
  | blank
  | heading(Note)
  | event(before: Note, stamp: Stamp, after: Note, separator: Separator)

// What's written for the lines, and what a reader should make of it.
data Sheet {
  lines: List<Text> = [],
  events: List<(Int, Text)> = [],
  lines_to_check: List<Int> = [],
}

fn sheet_of(lines: [Line], order: Order) -> Sheet {
  var sheet = Sheet {}
  for i, line in lines {
    match line {
      :blank => sheet.lines.push("")
      :heading(note) => {
        sheet.lines.push("Part {note.text()}")
        sheet.lines_to_check.push(i + 1)
      }
      :event(before, stamp, after, separator) => {
        (date, at) = stamp.written(order)
        needs_comma =
          would_be_a_day(before, stamp, separator) or would_start_a_range(before, stamp, separator)
        between = if needs_comma { ", " } else { separator.written }
        sheet.lines.push(joined([before.text(), date, after.text()], between))
        sheet.events.push((at, joined([before.text(), after.text()], " ")))
      }
    }
  }

  sheet
}

// "chapter 12 March 2026" is just how the twelfth of March is written, so it needs a comma.
fn would_be_a_day(before: Note, stamp: Stamp, separator: Separator) -> Bool {
  digits = before.text().bytes.reversed().skip(0, ascii_set("0123456789"))
  stamp is :month(_) and separator is :space and 1 <= digits <= 2
}

// So does "chapter 6 - 7:00pm, 4 March 2026", which is just how a range is written.
fn would_start_a_range(before: Note, stamp: Stamp, separator: Separator) -> Bool {
  before is :chapter(1..=12)
    and separator is :dash
    and stamp is :time_first(_, _, _, :twelve_hours(_, _))
}

fn joined(pieces: [Text], separator: Str) -> Text {
  pieces.filter(piece => not piece.is_empty()).join(separator)
}

test "a list that mixes forms and notes gives each of its events once, and no others" (
  lines: List<Line>,
  order: Order,
) {
  // Years would count in a list that had nothing fuller, so there's always one whole date.
  last =
    Line.event(:nothing, :day(time.Date { year: 2026, month: 3, day: 4 }, :iso), :nothing, :space)
  sheet = sheet_of(lines + [last], order)
  reading = read_text(sheet.lines.join(each("\n", "\r\n")), Choices { usual_order: order })
  expect reading.events.map(event => (Int(event.at), event.note))
    == sheet.events.sorted_by(event => event.0)
  expect reading.problems.map(problem => problem.line_number) == sheet.lines_to_check
  expect not reading.has_crowded_lines
}

test "a note's number is part of the date only where it's written just as that part would be" {
  (line, when) = each(
    ("chapter 12 March 2026", "2026-03-12T00:00:00Z"),
    ("chapter 12, March 2026", "2026-03-01T00:00:00Z"),
    ("chapter 6 - 7:00pm, 4 March 2026", "2026-03-04T18:00:00Z"),
    ("chapter 6, 7:00pm, 4 March 2026", "2026-03-04T19:00:00Z"),
    ("2026-03-04, 23:45 for five kilometers", "2026-03-04T23:45:00Z"),
    ("2026-03-04 14:05:09 -12 degrees", "2026-03-05T02:05:09Z"),
    ("2026-03-04 14:05:09, -12 degrees", "2026-03-04T14:05:09Z"),
  )
  expect read_text(line, Choices {}).events.map(event => Int(event.at))
    == [time.parse(when)?.ms() else 0]
}
