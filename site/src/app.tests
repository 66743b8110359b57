import test_tabs { css, open_tab }
import ./support/tabs { ends, opened_with }

with test_tabs

test "the page opens on an example, and draws a step for each of its dates" {
  tab = open_tab("/")
  expect tab.name_of(css(".stage")) == "Clap at a stone stairway of 64 steps"
  expect ends(tab) == ["14 Jan 2024", "26 Aug 2026"]
  tab.click("US states")
  expect tab.attribute(css(".joints"), "d")?.bytes.count(byte => byte == 'M') == 50
  expect ends(tab) == ["7 Dec 1787", "21 Aug 1959"]
}

test "the page fits a phone, with the Clap button on the first screen" {
  tab = open_tab("/")
  tab.resize(360, 700)
  expect not tab.overflows_horizontally(css("html"))
  expect tab.attribute(css(".stage"), "viewBox") == "0 0 500 440"
  button = tab.bounding_box("Clap")
  expect button.y + button.height < 700.0
}

test "the dates at the two ends can be read whole on a phone, and don't touch" {
  (typed, shown) = each((" 12:35:16", ", 12:35:16"), ("", ""))
  tab = opened_with("2025-06-23 08:43:17\n2025-09-10 01:53:48\n2025-12-12{typed}")
  for width in [320, 390, 640, 641] {
    tab.resize(width, 800)
    expect ends(tab) == ["23 Jun 2025, 08:43:17", "12 Dec 2025{shown}"]
    [first, last] = tab.bounding_boxes(css(".dates text")) else panic("there are two ends")
    stage = tab.bounding_box(css(".stage"))
    expect stage.x < first.x and last.x + last.width < stage.x + stage.width
    expect first.x + first.width + 8.0 < last.x
    expect first.y + first.height < stage.y + stage.height

    // Past 640 pixels it's the wide picture, which keeps its own size of text.
    if width <= 640 { expect first.height >= 11.0 }
  }
}

test "nothing that a person does at random breaks the page" {
  set_time_limit(3m)
  open_tab("/").run_random_steps(60)
}
