import test_tabs { css, open_tab, role, wait }
import ./app
import ./speaker { Speaker }
import ./support/ears { Ears, sounds }
import ./support/tabs { opened_with }

test "a clap is played to its end" with test_tabs, Speaker = Ears {} {
  tab = open_tab("/")
  expect tab.texts(css(".verdict h2")) == ["A rising chirp"]
  expect sounds().is_empty() and tab.is_disabled("Stop")
  tab.click("Clap")
  expect tab.is_enabled("Stop")
  wait(3s)
  expect sounds().size == 1 and tab.is_disabled("Stop")
}

test "the page says so if it can't play" with test_tabs, Speaker = Ears { is_deaf: true } {
  tab = open_tab("/")
  tab.click("Clap")
  expect tab.texts(role(:alert)) == ["This browser wouldn't play the sound."]
  expect sounds().is_empty()
}

test "the browser's own speaker takes claps on top of each other" with test_tabs {
  tab = open_tab("/")
  tab.click("Clap")
  tab.click("Clap")
  wait(5s)
  expect tab.count(role(:alert)) == 0 and tab.is_disabled("Stop")
}

test "the stairs light up in step with the sound, and then rest" with test_tabs, Speaker = Ears {} {
  // This is 220 typical gaps at 440 Hz, so the echoes take from 0.4 to 0.9 seconds.
  tab = opened_with(List.filled_by(221, i => "{1800 + i}-01-01").join("\n"))
  tab.type("Pitch of the typical gap", "48")
  tab.click(css(".stage"))
  wait(650ms)
  front = tab.attribute(css("#answered rect"), "width")?.to_float() else 0.0
  expect 510.0 < front <= 540.0
  wait(1200ms)
  expect tab.count(css(".lit")) == 0
}

test "the sky's lines are labeled at the scale" with test_tabs, Speaker = Ears {} {
  tab = open_tab("/")
  tab.type("Pitch of the typical gap", "48")
  expect tab.texts(css(".level text")) == ["220 Hz", "440 Hz", "880 Hz"]
}

test "a second clap silences the first" with test_tabs, Speaker = Ears {} {
  tab = open_tab("/")
  tab.click("Clap")
  wait(500ms)
  hushed = Speaker.hush.calls.size
  tab.click("Clap")
  expect Speaker.hush.calls.size == hushed + 1 and sounds().size == 2
}
