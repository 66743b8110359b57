// Hearing the days from one to another.
import test_tabs { BrowserTab, css, open_blank_tab, open_tab }
import ./app
import ./speaker { Speaker }
import ./support/ears { Ears, sounds }
import ./support/samples { days, my_notes }
import ./support/tabs {
  choose_day, earlier_lists, ends, gap_and_span, offers, opened_with, paste_outside, tally,
}

with test_tabs, Speaker = Ears {}

fn choices(tab: BrowserTab) -> List<Text> {
  ["Count by", "From", "To"].map(field => tab.value(field))
}

fn why_not_built(tab: BrowserTab) -> Text {
  expect tab.count(css(".stage")) == 0
  tab.texts(css(".invitation h2")).join("")
}

test "a stretch is heard as a list of just its events would be" {
  tab = opened_with(my_notes)
  choose_day(tab, "From", "2026-03-04")
  choose_day(tab, "To", "2026-03-08")
  tab.type("Count by", "day")
  expect tally(tab) == "3 of 8 events" and gap_and_span(tab) == ["3 days", "4 days"]
  expect tab.value("Dates") == my_notes
  tab.click("Save the sound")
  paste_outside(tab, "2026-03-04\n2026-03-05\n2026-03-08")
  tab.press_in("Save the sound", "enter")
  [of_stretch, of_list] = tab.downloads() else panic("two files were saved")
  expect of_stretch.body == of_list.body
}

test "a stretch is cut before the unit moves its events, and says why if it builds nothing" {
  tab = opened_with(my_notes)
  choose_day(tab, "From", "2026-03-04")
  choose_day(tab, "To", "2026-03-08")
  tab.type("Count by", "week")
  expect tally(tab) == "3 of 8 events" and tab.texts(css(".verdict h2")) == ["One knock"]
  choose_day(tab, "From", "2026-03-10")
  choose_day(tab, "To", "2026-03-31")
  expect why_not_built(tab) == "No event is in the stretch" and tally(tab) == "0 of 8 events"
  choose_day(tab, "From", "2026-03-09")
  choose_day(tab, "To", "2026-03-08")
  expect why_not_built(tab) == "From is after To"
  tab.click("Whole list")
  expect tally(tab) == "8 events" and choices(tab) == ["week", "", ""]
}

test "an event is in a stretch by its written date" {
  tab = opened_with("2026-03-04 23:30:00 -0800\n2026-03-05 00:30:00 +0100\n2026-03-06")
  choose_day(tab, "To", "2026-03-04")
  expect tally(tab) == "1 of 3 events" and ends(tab) == ["4 Mar 2026, 23:30"]
  choose_day(tab, "To", "")
  expect tally(tab) == "3 events"
}

test "date order and the lines to check go by the whole list" {
  tab = open_blank_tab()
  tab.set_language("en-US")
  tab.visit("/")
  tab.paste("Dates", "13/1/2026\n3/4/2026\n5/4/2026\nhello")
  choose_day(tab, "From", "2026-04-01")
  expect tally(tab) == "2 of 3 events" and ends(tab) == ["3 Apr 2026", "5 Apr 2026"]
  expect tab.texts(css(".problems li")) == ["Line 4 has no date: hello"]
}

test "a new stretch is heard as new dates are" {
  tab = open_tab("/")
  tab.type("Pitch of the typical gap", "0")
  tab.click("Evened")
  expect tab.is_enabled("Stop") and tab.is_enabled("Choose for me")
  choose_day(tab, each("From", "To"), "2025-06-01")
  expect tab.is_disabled("Stop") and tab.is_disabled("Choose for me")
  expect tab.attribute("As it happened", "aria-pressed") == "true"
}

test "a long silence is named by the stretch's own events" {
  tab = opened_with("1000-01-01\n1026-03-04\n2026-03-04\n2026-03-05\n2026-03-06")
  choose_day(tab, "From", "1001-01-01")
  expect tab.has_text(css(".alert"), "The silence from 4 Mar 1026 to 4 Mar 2026")
}

test "the latest of too many events can be heard" {
  set_time_limit(3m)
  lines = days("2024-01-01", "2026-09-26")
    .flat_map(day => List.filled_by(30, minute => "{day} 12:{minute.zero_pad(2)}"))
  tab = open_tab("/")
  tab.add_file("chat.txt", "text/plain", lines.join("\n").bytes)
  tab.drop_files("Dates", ["chat.txt"])
  for unit in ["day", "second"] {
    tab.type("Count by", unit)
    expect why_not_built(tab) == "That's too many steps" and offers(tab) == []
  }

  tab.click("Hear the latest")
  expect choices(tab) == ["second", "2025-10-29", ""] and tally(tab) == "9,990 of 30,000 events"
  tab.click("Count by the hour")
  expect gap_and_span(tab)[1] == "332 days" and tab.is_visible("476 ms of sound")
  tab.type("Pitch of the typical gap", "0")
  expect offers(tab) == []

  tab.click("Whole list")
  choose_day(tab, "To", "2024-12-31")
  tab.click("Hear the latest")
  expect choices(tab) == ["hour", "2024-02-03", "2024-12-31"]
}

test "there's no latest to hear if the last day alone has too many" {
  set_time_limit(2m)
  tab = opened_with(each("", "2026-03-03\n") + "2026-03-04\n".repeat(10_001))
  expect tab.is_visible("A stairway holds 10,000 events, and the last day alone has more.")
  expect not tab.is_visible("Hear the latest")
}

test "the controls are just under the picture on a phone, with a stairway or without" {
  tab = opened_with(
    each("hello", "2026-03-02 09:00:00, 2026-03-02 09:00:01, 2026-03-02 09:00:02, 2026-04-01")
  )
  tab.resize(320, 700)
  scene = tab.bounding_box(css(".scene"))
  for control in ["Count by", "From", "To", "Whole list"] {
    box = tab.bounding_box(control)
    expect 0.0 < box.y - (scene.y + scene.height) < 200.0
    expect box.x >= 0.0 and box.x + box.width <= 320.0
  }

  expect not tab.overflows_horizontally(css("html"))
}

test "the unit and stretch stay with their list" {
  tab = opened_with(my_notes)
  choose_day(tab, "From", "2026-03-04")
  tab.type("Count by", "day")
  tab.reload()
  expect tally(tab) == "5 of 8 events" and gap_and_span(tab)[0] == "3 days"
  tab.type("Dates", "{my_notes}\n2026-01-01")
  expect tally(tab) == "5 of 9 events"
  paste_outside(tab, "2020-01-01")
  expect tally(tab) == "1 event" and choices(tab) == ["second", "", ""]
  expect earlier_lists(tab) == ["2026-03-02 09:00:00 9 events"]
  tab.reload()
  tab.click("Bring back")
  expect tally(tab) == "5 of 9 events" and choices(tab) == ["day", "2026-03-04", ""]
}

test "a unit and a stretch can be chosen even if they can't be saved" {
  tab = opened_with(my_notes)
  tab.set_storage_full(true)
  tab.type("Count by", "day")
  choose_day(tab, "To", "2026-03-04")
  expect tally(tab) == "4 of 8 events" and choices(tab) == ["day", "", "2026-03-04"]
}

test "an example has a unit and stretch of its own, until it's picked again" {
  tab = opened_with(my_notes)
  tab.type("Count by", "week")
  tab.click("Swims")
  expect tally(tab) == "90 events" and choices(tab) == ["second", "", ""]
  choose_day(tab, "To", "2026-03-08")
  tab.type("Count by", "month")
  expect tally(tab) == "3 of 90 events" and earlier_lists(tab) == []
  if each(true, false) {
    tab.click("Your own dates")
    expect tally(tab) == "8 events" and choices(tab) == ["week", "", ""]
  }

  tab.click("Swims")
  expect tally(tab) == "90 events" and choices(tab) == ["second", "", ""]
  expect tab.is_enabled("Stop") and sounds()[1] == sounds()[0]
}

test "an example that's edited is a new list" {
  tab = open_tab("/")
  choose_day(tab, "To", "2025-01-01")
  tab.type("Count by", "month")
  tab.press_in("Dates", "space")
  expect tally(tab) == "64 events" and choices(tab) == ["second", "", ""]
}

test "a blind test starts over if another tab changes what it's of" {
  tab = opened_with(my_notes)
  other = open_tab("/")
  tab.click("Test your ears")
  tab.click("It's A")
  tab.click("Next round")
  if each(true, false) {
    other.type("Count by", "day")
  } else {
    choose_day(other, "From", "2026-03-04")
  }

  expect tab.has_text(css(".outcome"), "Round 1 of 5.")
}
