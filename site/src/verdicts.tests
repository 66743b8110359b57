// What the page says of whole lists, as they're pasted.
import test_tabs { BrowserTab, css }
import ./app
import ./support/samples { days }
import ./support/tabs { opened_with, tally }

with test_tabs

fn pasted(lines: [Text]) -> BrowserTab {
  tab = opened_with(lines.join("\n"))
  expect tally(tab) == "{lines.size.with_commas()} events"
  expect tab.count(css(".problems")) == 0
  tab
}

fn verdict(tab: BrowserTab) -> Text { tab.texts(css(".verdict h2, .verdict p")).join(". ") }

test "a camera's weekly pictures are a steady tone" {
  tab = pasted(days("2026-01-01", "2026-02-19", step: 7).map(day => "camera1/{day}.jpg"))
  expect verdict(tab) == "A steady tone. One comes about every 7 days, which rings at 110 Hz."
}

test "Thursdays are a steady tone without any one of them" {
  var thursdays = days("2026-01-01", "2026-04-02", step: 7)
  thursdays.remove(each(0..14))
  expect verdict(pasted(thursdays)).starts_with("A steady tone. One comes about every 7 days")
}

test "weekdays are a buzz, and so are Mondays and Thursdays" {
  (weekdays, length) = each(([0, 1, 2, 3, 4].list(), 5), ([0, 3].list(), 2))
  chosen =
    days("2026-01-05", "2026-02-27").chunks(7).list().flat_map(week => weekdays.map(it => week[it]))
  expect verdict(pasted(chosen))
    == "A buzz. The gaps are uneven, but the same {length} come round again and again."
}

const bursts = "A rattle. The events come in bursts"

test "a year's break in daily dates is one long silence" {
  tab = pasted(days("2026-01-01", "2026-04-10") + days("2027-04-11", "2027-07-19"))
  expect verdict(tab) == "{bursts}, and 1 long silence fills 64% of the time."
}

test "a silence is long from four typical gaps" {
  (resumed, silences) = each(
    ("2026-04-05", "2 long silences fill 87%"),
    ("2026-04-07", "2 long silences fill 87%"),
    ("2026-04-08", "3 long silences fill 89%"),
  )
  april = days("2026-04-01", "2026-04-04") + days(resumed, "2026-04-10")
  tab = pasted(days("2026-01-01", "2026-01-10") + april + days("2026-08-01", "2026-08-10"))
  expect verdict(tab) == "{bursts}, and {silences} of the time."
}

test "a rattle with no long silence gives no figures" {
  // The gaps are 1, 1, 100, 100 and 399 seconds.
  times = ["00:00", "00:01", "01:41", "08:20", "08:21", "10:01"]
  expect verdict(pasted(times.map(it => "2026-03-04 12:{it}"))) == "{bursts}."
}

test "six Thursdays, which README.md gives to try, are a steady tone" {
  tab = pasted(["2026-01-01", "2026-01-08", "2026-01-15", "2026-01-22", "2026-01-29", "2026-02-05"])
  expect verdict(tab) == "A steady tone. One comes about every 7 days, which rings at 110 Hz."
}
