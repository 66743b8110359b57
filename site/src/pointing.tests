import test_tabs { css, open_tab }
import ./app
import ./speaker { Speaker }
import ./support/ears { Ears }
import ./support/tabs { opened_with, tally }

with test_tabs, Speaker = Ears {}

const visits = "2026-01-01\n2026-01-12 Ann\n2026-01-12 Bo\n2026-02-03 Cy\n2026-03-30 Di"

test "pointing at a step tells which event it is" {
  tab = opened_with(visits)
  tab.point_at(css(".stage"), 420.0, 300.0)
  expect tab.texts(css(".caption > *"))
    == ["3 Feb 2026 · Cy", "Step 4, 22 days after the one before"]
  tab.hover(css("h1"))
  expect tab.texts(css(".caption > *")).is_empty()
}

test "the arrow keys climb the stairs, and stop at the ends" {
  tab = opened_with(visits)
  tab.press_in(css(".stage"), "right")
  tab.press("left")
  expect tab.texts(css(".caption > *")) == ["1 Jan 2026", "Step 1, the first echo"]
  tab.press("right")
  expect tab.texts(css(".caption > *"))
    == ["12 Jan 2026 · Ann; Bo", "Steps 2–3, 11 days after the one before"]
  for _ in 0..4 { tab.press("right") }
  expect tab.texts(css(".caption strong")) == ["30 Mar 2026 · Di"]
}

test "a step that has been moved isn't given an event's date" {
  tab = opened_with(visits)
  tab.click("Evened")
  tab.press_in(css(".stage"), "left")
  expect tab.texts(css(".caption > *")) == ["Step 5", "22 days after the one before"]
}

test "the step that's pointed at can go away" {
  tab = open_tab("/")
  tab.press_in(css(".stage"), "left")
  tab.paste(css(".stage"), visits)
  expect tab.texts(css(".caption > *")).is_empty()
  tab.press("left")
  expect tab.texts(css(".caption strong")) == ["30 Mar 2026 · Di"]
}

test "a step has its line's date and time, and the rest as its note" {
  (line, title) = each(
    ("cam2/2026-Mar-04 from 6pmto7pm 9dec3665", "4 Mar 2026, 18:00 · cam2/ 9dec3665"),
    ("Aunt May, 2021-03", "Mar 2021 · Aunt May"),
  )
  tab = opened_with(line)
  expect tally(tab) == "1 event" and tab.count(css(".problems")) == 0
  tab.hover(css(".stage"))
  expect tab.texts(css(".caption strong")) == [title]
}

test "steps that stand together give three notes at most, and skip an event with none" {
  (more, title, steps) = each(
    ("", "12 Jan 2026 · Ann; Bo; Cy", "Steps 2–5"),
    ("\n2026-01-12 Di", "12 Jan 2026 · Ann; Bo; Cy; …", "Steps 2–6"),
  )
  tab = opened_with("2026-01-01\n2026-01-12 Ann\n2026-01-12 Bo\n2026-01-12\n2026-01-12 Cy{more}")
  tab.point_at(css(".stage"), 800.0, 300.0)
  expect tab.texts(css(".caption > *")) == [title, "{steps}, 11 days after the one before"]
}
