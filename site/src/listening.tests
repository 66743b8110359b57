import test_tabs { css, open_tab, role, wait }
import ./app
import ./ears { Ears, sounds }
import ./speaker { Speaker }

test "a clap is played to its end" with test_tabs, Speaker = Ears {} {
  tab = open_tab("/")
  expect tab.texts(css(".verdict h2")) == ["A rising chirp"]
  expect sounds().is_empty() and tab.is_disabled("Stop")
  tab.click("Clap")
  expect tab.is_enabled("Stop")
  wait(3s)
  expect sounds().size == 1 and tab.is_disabled("Stop")
}

test "the page says so if it can't play" with test_tabs, Speaker = Ears { is_deaf: true } {
  tab = open_tab("/")
  tab.click("Clap")
  expect tab.texts(role(:alert)) == ["This browser wouldn't play the sound."]
  expect sounds().is_empty()
}

test "the browser's own speaker takes claps on top of each other" with test_tabs {
  tab = open_tab("/")
  tab.click("Clap")
  tab.click("Clap")
  wait(5s)
  expect tab.count(role(:alert)) == 0 and tab.is_disabled("Stop")
}
