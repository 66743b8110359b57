// Counting by the minute, the hour and so on.
import test_tabs { css, open_blank_tab, wait }
import ./app
import ./speaker { Speaker }
import ./support/ears { Ears, echoes_in, sounds }
import ./support/samples { days, my_notes }
import ./support/tabs { ends, gap_and_span, offers, opened_with, pitch, tally }

with test_tabs, Speaker = Ears {}

test "each unit but the second is named by the verdict, and none changes the events or the text" {
  tab = opened_with(my_notes)
  expect tab.value("Count by") == "second" and tab.count(css(".counted")) == 0
  for (unit, filled, gap) in [
    ("minute", 7, "2.6 days"), ("hour", 6, "2.6 days"), ("day", 6, "2 days"),
    ("week", 3, "21 days"), ("month", 2, "31 days"),
  ] {
    tab.type("Count by", unit)
    expect tab.texts(css(".verdict .counted"))
      == ["Counted by the {unit}: 8 events in {filled} different {unit}s."]
    expect gap_and_span(tab)[0] == gap and tally(tab) == "8 events"
    expect ends(tab) == ["2 Mar 2026, 09:00", "1 Apr 2026, 12:00"]
    expect tab.value("Dates") == my_notes
  }

  tab.click("Evened")
  expect tab.has_text(css(".counted"), "in 2 different months")
}

test "events that land together echo together" {
  tab = opened_with(my_notes)
  tab.type("Count by", "day")
  tab.type("Pitch of the typical gap", "0")
  tab.click("Clap")
  wait(2s)

  // At 28 Hz the typical 2 days take 1,714 samples.
  heard = echoes_in(sounds().last() else []).map(((place, claps)) => ((place + 2) / 857, claps))
  expect heard == [(0, 3), (2, 1), (3, 1), (6, 1), (7, 1), (30, 1)]
}

test "by the day, only the written date counts" {
  tab = opened_with("2026-03-04 23:30:00 -0800\n2026-03-05 00:30:00 +0100\n2026-03-06")
  expect ends(tab) == ["5 Mar 2026, 00:30", "6 Mar 2026"]
  tab.type("Count by", "day")
  expect ends(tab) == ["4 Mar 2026, 23:30", "6 Mar 2026"]
  expect gap_and_span(tab) == ["1 day", "2 days"]
}

test "pointing at events that land together gives their own times, in order" {
  tab = opened_with("2026-03-04 09:00:00 -0800 Bo\n2026-03-04 12:00 Ann\n2026-03-06")
  tab.type("Count by", "day")
  tab.press_in(css(".stage"), "right")
  expect tab.texts(css(".caption > *"))
    == ["4 Mar 2026, 12:00 to 4 Mar 2026, 09:00 · Ann; Bo", "Steps 1–2, the first echo"]
}

test "a new unit is heard as new dates are" {
  tab = opened_with(my_notes)
  tab.type("Pitch of the typical gap", "0")
  tab.click("Evened")
  expect tab.is_enabled("Stop")
  tab.type("Count by", "day")
  expect tab.is_disabled("Stop") and pitch(tab) == "A2 · 110 Hz"
  expect tab.attribute("As it happened", "aria-pressed") == "true"
}

test "sittings that would play for minutes are offered the hour" {
  mondays = days("2026-01-05", "2026-05-18", step: 7)
  tab = opened_with(mondays.map(day => "{day} 20:00:00\n{day} 20:00:30\n{day} 20:01:00").join("\n"))
  expect tab.is_visible("3.6 minutes of sound") and offers(tab) == ["Count by the hour"]
  expect tab.value("Count by") == "second"
  tab.type("Count by", "minute")
  tab.type("Pitch of the typical gap", "84")
  tab.click("Count by the hour")
  expect tab.texts(css(".verdict h2, .counted"))
    == ["A steady tone", "Counted by the hour: 60 events in 20 different hours."]
  expect gap_and_span(tab)[0] == "7 days" and pitch(tab) == "A2 · 110 Hz"
  expect tab.is_visible("173 ms of sound") and offers(tab) == [] and tab.value("Count by") == "hour"
}

test "a list that was saved before there were units is by the second, until another is chosen" {
  tab = open_blank_tab()
  tab.store(:local, "own-list", `{"text":"2021-01-01","pick":"all_dates"}`)
  tab.visit("/")
  expect tab.value("Count by") == "second" and tally(tab) == "1 event"
  tab.type("Count by", "week")
  tab.reload()
  expect tab.texts(css(".counted")) == ["Counted by the week: 1 event in 1 week."]
}
