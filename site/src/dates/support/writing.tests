// Writes days and times as a person or a program would, and works out the instants that are meant.
// It uses none of the code that reads them, so that it can't share a mistake with that.
import time { Date, TimeOfDay }

pub type Day = Date where it.year >= 1000

// A day with a four-digit year, in the forms that can't be read two ways.
pub type DayForm = iso | dotted | year_then_month | day_then_month | dashed | month_then_day

pub fn day_text(day: Day, form: DayForm) -> Text {
  month = time.month_names[day.month - 1]
  match form {
    :iso => "{day}"
    :dotted => "{day}".replace("-", ".")
    :year_then_month => "{day.year}-{month.first_bytes(3)}-{day.day.zero_pad(2)}"
    :day_then_month => "{day.day} {month} {day.year}"
    :dashed => "{day.day}-{month.first_bytes(3)}-{day.year}"
    :month_then_day => "{month.first_bytes(3)} {day.day}, {day.year}"
  }
}

pub fn instant(day: Day, hour: Int, minute: Int, second: Int) -> Int {
  day.start_of_day().ms() + 1000 * (3600 * hour + 60 * minute + second)
}

table Halves      | morning: Str | evening: Str {
  bare            | "am"         | "pm"
  capitals        | "AM"         | "PM"
  dotted          | "a.m."       | "p.m."
  dotted_capitals | "A.M."       | "P.M."
  no_last_dot     | "a.m"        | "p.m"
  mixed           | "A.m"        | "p.M"
}

// What comes between a time's digits and its am or pm.
table Spacing | written: Str {
  nothing     | ""
  space       | " "
  narrow      | "\u{202f}"
}

pub type Dial = twenty_four_hours | twelve_hours(spacing: Spacing, halves: Halves)

// Writes the hour, then `rest`, and then the half of the day if the dial needs it.
pub fn time_text(hour: Int, rest: Str, dial: Dial) -> Text {
  :twelve_hours(spacing, halves) = dial else return "{hour.zero_pad(2)}{rest}"
  half = if hour < 12 { halves.morning } else { halves.evening }
  "{(hour + 11) % 12 + 1}{rest}{spacing.written}{half}"
}

// A time as a file's name has it, where there can be no colons.
pub fn file_time_text(at: TimeOfDay, join: Str, dial: Dial) -> Text {
  time_text(at.hour, "{join}{at.minute.zero_pad(2)}{join}{at.second.zero_pad(2)}", dial)
}

type ZoneHours = Int where 0 <= it <= 14
type ZoneMinutes = Int where 0 <= it < 60
pub type ZoneForm = packed | with_colon | shortest
pub data Zone { is_west: Bool, hours: ZoneHours, minutes: ZoneMinutes, form: ZoneForm }

pub fn Zone.text(self) -> Text {
  hours = "{if @is_west { "-" } else { "+" }}{@hours.zero_pad(2)}"
  match @form {
    :packed => "{hours}{@minutes.zero_pad(2)}"
    :shortest if @minutes == 0 => hours
    :shortest | :with_colon => "{hours}:{@minutes.zero_pad(2)}"
  }
}

// The instant at which a clock in this zone shows what a clock in UTC would at `shown`.
pub fn Zone.instant(self, shown: Int) -> Int {
  behind = 3_600_000 * @hours + 60_000 * @minutes
  if @is_west { shown + behind } else { shown - behind }
}

pub table Joiner | written: Str {
  hyphen         | "-"
  spaced         | " - "
  space_first    | " -"
  en_dash        | "–"
  wide_dash      | "  –\u{2009}"
  to             | " to "
  tight_to       | "to"
  capital_to     | " TO "
}

pub type Minutes = Int where 0 <= it < 12 * 60

// What was meant: something that starts on the minute, and lasts for under twelve hours.
pub data Class { start: TimeOfDay, length: Minutes, joiner: Joiner, dial: Dial }

// Every way to write it. On a twelve-hour dial, the start may leave out its am or pm.
pub fn Class.texts(self) -> List<Text> {
  end = (@start.hour * 60 + @start.minute + @length) % (24 * 60)
  var starts = spellings(@start.hour, @start.minute, @dial)
  if @dial is :twelve_hours(_, _) {
    starts.append(minute_texts(@start.minute).map(rest => "{(@start.hour + 11) % 12 + 1}{rest}"))
  }

  ends = spellings(end / 60, end % 60, @dial)
  starts.flat_map(from => ends.map(to => "{from}{@joiner.written}{to}"))
}

fn minute_texts(minute: Int) -> List<Text> {
  digits = minute.zero_pad(2)
  if minute == 0 { [":00", ".00", ""] } else { [":{digits}", ".{digits}"] }
}

// Every way to write a time that's on the minute.
pub fn spellings(hour: Int, minute: Int, dial: Dial) -> List<Text> {
  minute_texts(minute)
    .filter(rest => dial is :twelve_hours(_, _) or rest.starts_with(":"))
    .map(rest => time_text(hour, rest, dial))
}

pub fn Class.instant(self, day: Day) -> Int { instant(day, @start.hour, @start.minute, 0) }
