import test_tabs { css, open_tab }

with test_tabs

test "the page opens on an example, and draws a step for each of its dates" {
  tab = open_tab("/")
  expect tab.name_of(css(".stage")) == "Clap at a stone stairway of 64 steps"
  expect tab.texts(css(".dates text")) == ["14 Jan 2024", "26 Aug 2026"]
  tab.click("US states")
  expect tab.attribute(css(".joints"), "d")?.bytes.count(byte => byte == 'M') == 50
  expect tab.texts(css(".dates text")) == ["7 Dec 1787", "21 Aug 1959"]
}

test "the page fits a phone, with the Clap button on the first screen" {
  tab = open_tab("/")
  tab.resize(360, 700)
  expect not tab.overflows_horizontally(css("html"))
  expect tab.attribute(css(".stage"), "viewBox") == "0 0 500 440"
  button = tab.bounding_box("Clap")
  expect button.y + button.height < 700.0
}

test "nothing that a person does at random breaks the page" {
  set_time_limit(3m)
  open_tab("/").run_random_steps(60)
}
