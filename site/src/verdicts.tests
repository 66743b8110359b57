// What the page says of whole lists, as they're pasted.
import test_tabs { BrowserTab, css, open_tab }
import time { Date }
import ./app

with test_tabs

// Every `step`th day from the first to the last.
fn days(first: Str, last: Str, step: Int = 1) -> List<Text> {
  [from, to] =
    [first, last].filter_map(day => Date.parse(day)?.day_number()) else panic("both are days")
  List.filled_by((to - from) / step + 1, i => "{Date.from_day_number(from + i * step)}")
}

fn pasted(lines: [Text]) -> BrowserTab {
  tab = open_tab("/")
  tab.paste("Dates", lines.join("\n"))
  expect tab.texts(css(".tally")) == ["{lines.size.with_commas()} events"]
  expect tab.count(css(".problems")) == 0
  tab
}

fn verdict(tab: BrowserTab) -> Text { tab.texts(css(".verdict h2, .verdict p")).join(". ") }

test "a camera's weekly pictures are a steady tone" {
  tab = pasted(days("2026-01-01", "2026-02-19", step: 7).map(day => "camera1/{day}.jpg"))
  expect verdict(tab) == "A steady tone. One comes about every 7 days, which rings at 110 Hz."
}

test "Thursdays are a steady tone without any one of them" {
  var thursdays = days("2026-01-01", "2026-04-02", step: 7)
  thursdays.remove(each(0..14))
  expect verdict(pasted(thursdays)).starts_with("A steady tone. One comes about every 7 days")
}

test "weekdays are a buzz, and so are Mondays and Thursdays" {
  (weekdays, length) = each(([0, 1, 2, 3, 4].list(), 5), ([0, 3].list(), 2))
  chosen =
    days("2026-01-05", "2026-02-27").chunks(7).list().flat_map(week => weekdays.map(it => week[it]))
  expect verdict(pasted(chosen))
    == "A buzz. The gaps are uneven, but the same {length} come round again and again."
}
