import ./finding { find_dates }

fn dates_in(text: Str) -> List<Text> { find_dates(text).map(found => found.date.text()) }

test "the usual ways to write a day are understood" {
  text = each(
    "2021-03-04",
    "2021/3/4",
    "2021.03.04",
    "4/3/2021",
    "04.03.21",
    "4-3-21",
    "4 March 2021",
    "4th of march, 2021",
    "4. Mar. 2021",
    "4-Mar-21",
    "04/Mar/2021",
    "Thursday, March 4th, 2021",
    "MAR 4 2021",
    "Café ☕ on 2021-03-04.",
    "17,\"Dune\",2021/03/04,412",
    "Aunt May, 2021-03-04",
    "2021-Mar-04-0001.jpg",
    "1. 4. 3. 2021",
  )
  expect dates_in(text) == ["4 Mar 2021"]
}

test "months and years stand for their first day" {
  expect dates_in(each("Sept 2021", "September, 2021", "2021-09", "9/2021")) == ["Sep 2021"]
  expect dates_in("The flood of 1953.") == ["1953"]
  expect find_dates("Feb 1970")[0].date.instant() == 31 * 86_400_000
}

test "timestamps in different forms and zones name the same instant" {
  text = each(
    "2021-03-04T14:05:09Z",
    "2021-03-04 15:05:09.75+01:00",
    "Thu, 04 Mar 2021 09:05:09 -0500",
    "Date:   Thu Mar 4 16:05:09 2021 +0200",
    "Thu Mar  4 14:05:09 UTC 2021",
    "1614866709",
    "1614866709123",
    "March 4, 2021 at 2:05:09 PM",
  )
  expect find_dates(text).map(found => found.date.instant()) == [1_614_866_709_000]
}

test "a line can have several dates" {
  expect dates_in("2021-03-04,2021-03-05, 6 Mar 2021 7 Mar 2021 8:30")
    == ["4 Mar 2021", "5 Mar 2021", "6 Mar 2021", "7 Mar 2021, 08:30"]
}

test "two-digit years run from 1969 to 2068" {
  expect dates_in("1/1/68 1/1/69") == ["1 Jan 2068", "1 Jan 1969"]
}

test "a date that doesn't exist is found whole, and isn't taken for a month or a year" {
  found = find_dates(each("2021-02-29", "31 April 2021", "2021-13-01", "2019-20"))
  expect found.size == 1 and found[0].date.instant() is none
}

test "other numbers aren't dates" {
  text = each("version 1.2.10", "$1250.05", "2021-03-045", "ISBN 978-0-14-044913-6", "March 4", "")
  expect find_dates(text).is_empty()
}

test "any date reads back from how the page spells it" (date: time.Date) {
  if date.year < 1000 { return }
  spelled = Written { year: date.year, month: date.month, day: date.day }.text()
  for text in [spelled, "{date}"] {
    expect find_dates(text).map(found => found.date.instant()) == [date.start_of_day().ms()]
  }
}

test "dates are found in order and within the line" (pieces: List<(u16, u8)>, noise: Text) {
  joins = ["-", "/", ".", ":", " ", " May ", "T", "pm", "é", "+"]
  text = pieces.map(((number, join)) => "{number}{joins[join % 10]}").join("") + noise
  var reached = 0
  for found in find_dates(text) {
    expect reached <= found.start < found.end <= text.size
    _ = found.date.instant()
    reached = found.end
  }
}
