// Lists as other programs and people write them, and what the page says of each.
import test_tabs { css, open_blank_tab }
import ./app
import ./support/tabs { ends, gap_and_span, opened_with, tally }

with test_tabs

const no_break = "\u{a0}"
const narrow = "\u{202f}"

test "doses twelve hours apart are a steady tone" {
  (morning, evening) =
    each(("{narrow}AM", "{narrow}PM"), (" a.m.", " p.m."), ("{narrow}a.m.", "{narrow}p.m."))
  doses = [4, 5, 6, 7]
    .map(day => "Mar {day}, 2026, 6:30{morning}\nMar {day}, 2026, 6:30{evening}")
    .join("\n")
  tab = opened_with(doses)
  expect tally(tab) == "8 events"
  expect tab.texts(css(".verdict h2")) == ["A steady tone"]
  expect gap_and_span(tab) == ["12 hours", "3.5 days"]
  expect ends(tab) == ["4 Mar 2026, 06:30", "7 Mar 2026, 18:30"]
}

test "dates with no-break spaces keep their days, and the field keeps its text" {
  weeks = "4~March 2026\nMarch~11,~2026\n18~March~2026{each("", "\n~")}".replace("~", no_break)
  tab = opened_with(weeks)
  expect tally(tab) == "3 events" and tab.count(css(".problems")) == 0
  expect ends(tab) == ["4 Mar 2026", "18 Mar 2026"]
  expect gap_and_span(tab) == ["7 days", "14 days"]
  expect tab.value("Dates") == weeks
}

test "each screenshot is one event, and leaves nothing to choose" {
  tab = opened_with("""
    Screenshot 2026-03-04 at 14.05.09.png
    Screenshot 2026-03-05 at 10.32.41.png
    Screenshot 2026-03-06 at 09.11.30.png
    """)
  expect tally(tab) == "3 events" and tab.count(css(".problems")) == 0
  expect ends(tab) == ["4 Mar 2026, 14:05:09", "6 Mar 2026, 09:11:30"]
  expect tab.count(css(".panel select")) == 0

  // After a comma the same numbers are a date, which brings up both choices.
  tab.type("Dates", "2026-03-04, 14.05.09")
  expect tab.count(css(".panel select")) == 2
}

test "a file's time doesn't put days first in an American browser" {
  tab = open_blank_tab()
  tab.set_language("en-US")
  tab.visit("/")
  tab.paste("Dates", "3/4/2026 at 14.05.09")
  expect tally(tab) == "1 event"
  expect ends(tab) == ["4 Mar 2026, 14:05:09"]
}

test "an evening class is a week after the last, whether or not its end is given" {
  tab = opened_with("""
    4 March 2026, 6:30-7:30 pm
    11 March 2026, 6:30 pm
    18 March 2026, 6:30-7:30 pm
    25 March 2026, 6:30 pm
    1 April 2026, 6:30-7:30 pm
    8 April 2026, 6:30 pm
    15 April 2026, 6:30-7:30 pm
    22 April 2026, 6:30 pm
    """)
  expect ends(tab) == ["4 Mar 2026, 18:30", "22 Apr 2026, 18:30"]
  expect gap_and_span(tab) == ["7 days", "49 days"]
}
