// What stands beside a date, such as a folder's name, gives no date and spoils none.
import random
import time { TimeOfDay }
import ./finding { find_dates }
import ./reading { Choices, read_text }
import ./support/hearing { sure_whens }
import ./support/writing { Day, DayForm, day_text, file_time_text, instant }

test "a folder or a word before a full date takes no part of it" {
  line = each(
    "logs/server2/2026-03-04.log",
    "1. May, 2026-03-04",
    "a1b5dec 2026-03-04 Fix",
    "e47feb3 2026-03-04 Fix",
    "Photos/2026/03/2026-03-04.jpg",
  )
  expect sure_whens(line) == ["4 Mar 2026"]
  expect sure_whens("cam1/2026-03-04_14-05-09.mkv") == ["4 Mar 2026, 14:05:09"]
  expect sure_whens("chapter 12 March 2026") == ["12 Mar 2026"]
}

test "a date with a day keeps its year, unless another surely starts there" {
  expect sure_whens("04-03-2026-10-30") == ["30 Oct 2026"]
  expect sure_whens(each("04-03-2026-18-30", "04-03-2026_10-30")) == ["4 Mar 2026"]
  expect sure_whens("4 March 2026-6-7pm") == ["4 Mar 2026, 18:00"]
  expect sure_whens("01-12-2025-01-02-2026") == ["1 Dec 2025", "1 Feb 2026"]
  expect sure_whens(each("1. May, 2026-03-04-0001.jpg", "IMG_1234-Mar-04-2026.jpg"))
    == ["4 Mar 2026"]
}

test "a month keeps no year that starts a whole date, even a short or a wrong one" {
  expect sure_whens("camera1/2026-3-4.jpg") == ["4 Mar 2026"]
  expect read_text("camera1/2026-02-30.jpg", Choices {}).problems.map(problem => problem.fault)
    == [:no_such_date]
}

// Between them, these make the start of every other form of date.
table Word | written: Str {
  digit    | "1"
  pair     | "03"
  year     | "2025"
  ordinal  | "4th"
  month    | "May"
  folder   | "cam2"
  code     | "b5dec"
}

const joins = ["/", "-", ".", "_", " ", ", ", ". ", "\\"]

// Every run of up to three words, with one kind of join after each.
fn leads(join: Str) -> List<Text> {
  words: List<Text> = [""] + Word.all.map(word => "{word.written}{join}")
  words.flat_map(a => words.flat_map(b => words.map(c => "{a}{b}{c}")))
}

test "a date with its year first is read whole, with its time, whatever comes before it" (
  day: Day,
  at: TimeOfDay,
  join: u8,
) {
  date = day_text(day, each(DayForm.iso, :year_then_month)).replace("-", each("-", "/", "."))
  (clock, expected) = each(
    ("", instant(day, 0, 0, 0)),
    ("_{file_time_text(at, "-", :twenty_four_hours)}", instant(day, at.hour, at.minute, at.second)),
  )
  for lead in leads(joins[join % joins.size]) {
    line = "{lead}{date}{clock}"
    last = find_dates("{line}.jpg")
      .last()
      .map(it => (line.bytes[..it.start].utf8_lossy(), it.end, it.date.instant()))
    expect last == (lead, line.size, expected)
  }
}

test "no part of a hash or a UUID is an event" {
  expect sure_whens("578a34f7db816c313c3bd23afcff9dec3665e2c3 2022-04-07") == ["7 Apr 2022"]
  expect sure_whens("3a2dc677d8e85ac856541744e288d504882feb36 2020-07-09") == ["9 Jul 2020"]
  expect sure_whens("af3e1334-08b9-425c-a5bc-59fe534248e6,2020-02-10") == ["10 Feb 2020"]
}

test "a date may touch a word" {
  line = each("report2026-03-04.pdf", "2026-03-04notes", "04Mar2026", "会议2026-03-04开始")
  expect sure_whens(line) == ["4 Mar 2026"]
}

test "a date isn't lost for looking like a hash, or for touching a word that does" {
  line = each(
    "04dec2026",
    "04DEC2026",
    "4 dec2026",
    "cafe2026-12-04",
    "2026-12-04added",
    "a1b5dec2026-12-04",
    "typeface04dec2026",
    "a04Dec2026",
  )
  expect sure_whens(line) == ["4 Dec 2026"]
  expect sure_whens(each("04Dec1850", "1850-12-04added")) == ["4 Dec 1850"]
  expect find_dates("1970-01-01T02:00:00.1234567+02:00").map(found => found.date.instant()) == [0]
}

test "a line's note keeps its hash" {
  expect read_text("é 9dec3665 2026-03-04 Fix", Choices {}).events.map(event => event.note)
    == ["é 9dec3665 Fix"]
}

test "the rule for hashes has the limits that README.md gives" {
  expect find_dates(each("04dec1850", "cafe1850-03-04", "4.3.2026added")).is_empty()
  expect sure_whens("9dec2019") == ["9 Dec 2019"]
  expect sure_whens("2026-03-12ab34f") == ["12 Mar 2026"]
}

// Hex digits, which have a month, a day or a year among them much more often than by chance.
fn hex_digits(count: Int, edit dice: random.Rng) -> Text {
  pieces = ["dec", "feb", "a", "e", "0", "1", "04", "12", "1334", "3665"]
  var digits = ""
  while digits.size < count { digits.add(pieces[dice.below(pieces.size)]) }
  digits.first_bytes(count)
}

fn codes(seed: Int) -> List<Text> {
  var dice = random.new(seed), made = List<Text>(), groups = List<Text>()
  for size in [7, 8, 12, 32, 40, 64] {
    hash = hex_digits(size, edit dice)

    // With no letter it's a plain number, and lists.tests has those.
    if hash.bytes.all(byte => byte.is_digit()) { continue }
    made.extend([hash, hash.upper_ascii(), "0x{hash}", "g{hash}"])
  }

  for size in [8, 4, 4, 4, 12] { groups.push(hex_digits(size, edit dice)) }
  uuid = groups.join("-")
  made + [uuid, uuid.upper_ascii(), "user{uuid}", "commit{hex_digits(39, edit dice)}a"]
}

test "a hash or a UUID gives no date, not even a year" (seed: Int) {
  for code in codes(seed) { expect (code, find_dates(code).size) == (code, 0) }
}

const dates = [
  "2026-03-04",
  "2026/03/04",
  "1850-03-04 18:30:00",
  "2026-03-04_14-05-09",
  "report2026-03-04.pdf",
  "04Mar2026",
  "04dec2026",
  "2021-Mar-04",
  "4.3.2026",
  "4. 3. 2021",
  "04-03-2026",
  "04.03.26",
  "4 March 2026 6-7pm",
  "Mar 4, 2026",
  "March 2026",
  "3/2026",
]

test "a hash or a UUID beside a date changes nothing that's read" (seed: Int, join: u8) {
  between = [" ", ",", "\t", "-", "_", "/", ".", ": "][join % 8]
  for date in dates {
    alone = find_dates(date).map(found => found.date)
    for code in codes(seed) {
      for line in ["{code}{between}{date}", "{date}{between}{code}"] {
        expect (line, find_dates(line).map(found => found.date)) == (line, alone)
      }
    }
  }
}

test "a time's minutes are no day" { expect sure_whens("18:30 March 2026") == ["Mar 2026"] }

test "a time before a month leaves it a month, with the time in its note" (
  day: Day,
  at: TimeOfDay,
) {
  minute = at.minute.zero_pad(2)
  clock = each(
    "{at.hour}:{minute}",
    "{at.hour.zero_pad(2)}:{minute}:{at.second.zero_pad(2)}",
    "9:15-{at.hour}:{minute}",
    "T{at.hour}:{minute}",
  )
  name = time.month_names[day.month - 1]
  for between in [" ", "", "-", "/", ". ", " of "] {
    for month in ["{name} {day.year}", "{name.first_bytes(3)}-{day.year}"] {
      [event] =
        read_text("{clock}{between}{month}", Choices {}).events else panic("it has one date")
      expect event.when == "{name.first_bytes(3)} {day.year}" and event.note.starts_with(clock)
    }
  }

  expect read_text("{clock}. {day.month}. {day.year}", Choices {}).has_only_years
}

test "a day may follow a colon that's in no time, and a date in numbers may follow any" {
  line = each("read:14 March 2026", "45:14 March 2026", "123:14 March 2026", "notes:12:14/03/2026")
  expect sure_whens(line) == ["14 Mar 2026"]
}
