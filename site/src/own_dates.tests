import test_tabs { css, open_blank_tab, open_tab, wait }
import ./app
import ./speaker { Speaker }
import ./support/ears { Ears, sounds }
import ./support/tabs { ends, gap_and_span, opened_with, paste_outside, tally }

with test_tabs, Speaker = Ears {}

const three_days = "2026-03-09\n2026-03-04\n2026-03-05"

test "an empty list invites dates, and typing them builds the stairway" {
  tab = open_tab("/")
  tab.click("Your own dates")
  expect tab.is_focused("Dates") and tab.is_visible("Nothing to echo yet")
  tab.type("Dates", three_days)
  expect tally(tab) == "3 events" and not tab.is_visible("Nothing to echo yet")
  expect ends(tab) == ["4 Mar 2026", "9 Mar 2026"]
}

test "a paste takes the example's place, in the field or anywhere else" {
  tab = open_tab("/")
  tab.paste(each("Dates", css("h1")), three_days)
  expect tab.value("Dates") == three_days
  expect tab.attribute("Your own dates", "aria-pressed") == "true"
}

test "a paste into one's own list adds to it" {
  tab = open_tab("/")
  tab.type("Dates", three_days)
  tab.paste("Dates", "\n2026-04-01")
  expect tally(tab) == "4 events"
}

test "one's own dates outlast an example and a reload" {
  tab = opened_with(three_days)
  tab.click("Full moons")
  expect tally(tab) == "124 events" and sounds().size == 1
  tab.click("Your own dates")
  expect tab.value("Dates") == three_days
  tab.reload()
  expect tab.value("Dates") == three_days
}

test "editing an example, or clearing the list, can be undone" {
  tab = opened_with(three_days)
  if each(true, false) {
    tab.click("Clear")
  } else {
    tab.click("Swims")
    tab.type("Dates", "2020-01-01")
  }

  expect tab.value("Dates") != three_days
  tab.click("Undo")
  expect tab.value("Dates") == three_days
}

test "dates can be heard even if they can't be saved" {
  tab = open_tab("/")
  tab.set_storage_full(true)
  tab.paste("Dates", "3/4/2026\n5/4/2026")
  expect tally(tab) == "2 events"
  tab.type("3/4/2026 means", "3 April")
  expect ends(tab) == ["3 Apr 2026", "5 Apr 2026"]
}

test "lines that weren't understood are listed" {
  tab = opened_with("2026-03-04\n2026-02-30\n\nsoon\na\nb\nc\nd\ne")
  expect tab.texts(css(".problems strong")) == ["Check 7 lines"]
  listed = tab.texts(css(".problems li"))
  expect listed[0] == "Line 2 has a date that doesn't exist: 2026-02-30"
  expect listed[1] == "Line 4 has no date: soon"
  expect listed[5..] == ["And 2 more."]
}

test "years count by themselves, and are lines to check among fuller dates" {
  only_years = "Only years were found, so each counts as 1 January."
  tab = opened_with("1910\n1986 seen")
  expect tally(tab) == "2 events" and tab.is_visible(only_years)
  tab.paste("Dates", "\n2061-07-28")
  expect tally(tab) == "1 event" and not tab.is_visible(only_years)
  expect tab.texts(css(".problems li")) == [
    "Line 1 has only a year, among fuller dates: 1910",
    "Line 2 has only a year, among fuller dates: 1986 seen",
  ]
}

test "day and month follow the browser's language until the listener says otherwise" {
  tab = open_blank_tab()
  tab.set_language("en-GB")
  tab.visit("/")
  tab.paste("Dates", "3/4/2026\n5/4/2026")
  expect ends(tab) == ["3 Apr 2026", "5 Apr 2026"]
  tab.type("3/4/2026 means", "March 4")
  tab.reload()
  expect ends(tab) == ["4 Mar 2026", "4 May 2026"]
}

test "a spreadsheet can be dropped, and one of its columns picked" {
  tab = open_tab("/")
  tab.add_file(
    "books.csv",
    "text/csv",
    "Emma,2026/01/02,2026/01/20\nKim,2026/02/01,2026/02/09".bytes,
  )
  tab.drop_files("Dates", ["books.csv"])
  expect tally(tab) == "4 events"
  tab.type("On a line with several dates, count", "The last")
  expect ends(tab) == ["20 Jan 2026", "9 Feb 2026"]
}

test "a file that isn't text changes nothing" {
  tab = open_tab("/")
  tab.add_file("cat.png", "image/png", [0x89, 0xff, 0xfe])
  tab.drop_files("Dates", ["cat.png"])
  expect tab.is_visible("cat.png isn't a text file in UTF-8.")
  expect tally(tab) == "64 events"
}

test "too many events are refused, and not cut short" {
  set_time_limit(2m)
  tab = opened_with("2026-03-04\n".repeat(10_001))
  expect tab.is_visible("That's too many steps") and tally(tab) == "10,001 events"
}

test "changing the dates cuts off a long echo" {
  tab = opened_with("1026-03-04\n2026-03-04\n2026-03-05\n2026-03-06")
  tab.click("Clap")
  wait(2s)
  expect tab.is_enabled("Stop")
  (queued, hushed) = (Speaker.queue.calls.size, Speaker.hush.calls.size)
  paste_outside(tab, three_days)
  wait(5s)
  expect tab.is_disabled("Stop")
  expect Speaker.queue.calls.size == queued and Speaker.hush.calls.size == hushed + 1
}

test "an Undo doesn't lose what another tab has typed meanwhile" {
  (tab, other) = (open_tab("/"), open_tab("/"))
  tab.paste("Dates", three_days)
  tab.click("Clear")
  other.click("Your own dates")
  other.type("Dates", "2020-01-01")
  tab.click("Undo")
  expect other.value("Dates") == three_days
  tab.click("Undo")
  expect other.value("Dates") == "2020-01-01" and tab.value("Dates") == "2020-01-01"
}

test "Tab passes through the field without editing it" {
  tab = open_tab("/")
  tab.press_in("Dates", "tab")
  expect tab.is_focused("Open a file")
  expect tab.attribute("Books finished", "aria-pressed") == "true"
}

test "the lines to check are marked in the field" {
  tab = opened_with("2026-03-04\n\ncafé\n2026-02-30\n2026-03-05")
  expect tab.texts(css(".field .is-marked")) == ["café", "2026-02-30"]
}

test "a file whose lines end with a bare CR has lines, as it does in the field" {
  tab = open_tab("/")
  tab.add_file("old.csv", "text/csv", "2026-03-04\rsoon\r18:30, 2026-03-09".bytes)
  tab.drop_files("Dates", ["old.csv"])
  expect tab.texts(css(".problems li")) == ["Line 2 has no date: soon"]
  expect ends(tab) == ["4 Mar 2026", "9 Mar 2026, 18:30"]
}

test "a list is read the same however its lines end, and however it arrives" {
  set_time_limit(2m)
  line_ends = ["\n", "\r\n", "\r"]
  (first, second) = (line_ends[each(0..3)], line_ends[each(0..3)])
  text = "1772582400{first}soon{second}6pm, 2026-03-09{first}2026-03-10"
  tab = open_tab("/")
  if each(true, false) {
    tab.add_file("dates.txt", "text/plain", text.bytes)
    tab.drop_files("Dates", ["dates.txt"])
  } else {
    paste_outside(tab, text)
  }

  expect tally(tab) == "3 events" and tab.texts(css(".field .is-marked")) == ["soon"]
  expect gap_and_span(tab) == ["5.8 days", "6 days"]
}
