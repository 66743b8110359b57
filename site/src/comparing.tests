import test_tabs { BrowserTab, css, open_tab, wait }
import ./app
import ./ears { Ears, sounds }
import ./speaker { Speaker }

with test_tabs, Speaker = Ears {}

// The gaps are 11, 0, 22 and 55 days, and 22 is typical. The page plays that at 110 Hz.
const lopsided = "2026-01-01\n2026-01-12\n2026-01-12\n2026-02-03\n2026-03-30"

fn opened_with(dates: Str) -> BrowserTab {
  tab = open_tab("/")
  tab.paste("Dates", dates)
  tab
}

// Where the steps stand in the picture, from its left edge.
fn drawn_steps(tab: BrowserTab) -> List<F64> {
  path = tab.attribute(css(".joints"), "d") else panic("the joints have a path")
  path.split('M').list().filter_map(joint => joint.cut(',').0.to_float())
}

test "each stairway is drawn from its own gaps, between the same ends" {
  tab = opened_with(lopsided)
  expect drawn_steps(tab) == [190.0, 277.5, 277.5, 452.5, 890.0]
  tab.click("Evened")
  expect drawn_steps(tab) == [190.0, 365.0, 540.0, 715.0, 890.0]
  tab.click("Shuffled")
  places = drawn_steps(tab)
  expect List.filled_by(4, i => places[i + 1] - places[i]).sorted() == [0.0, 87.5, 175.0, 437.5]
}

test "the cards name each stairway's sound, and the answer explains the one that's faced" {
  tab = open_tab("/")
  expect tab.texts(css(".title span")) == ["A rising chirp", "A steady tone", "A rustle"]
  tab.click("Evened")

  // The books are 955 days from first to last, in 63 gaps, and 13 days is typical.
  expect tab.texts(css(".verdict p")) == ["One comes about every 15.2 days, which rings at 94 Hz."]
}

test "all three are heard in turn, and are equally long" {
  tab = open_tab("/")
  tab.click("Hear all three")
  for label in ["As it happened", "Evened", "Shuffled"] {
    expect tab.texts(css(".cards [aria-pressed=true] strong")) == [label]
    wait(1900ms)
  }

  heard = sounds()
  expect heard.size == 3 and heard.all(sound => sound.size == heard[0].size)
  expect heard[0] != heard[1] and heard[1] != heard[2] and heard[2] != heard[0]
}

test "Stop, or another clap, ends the round of three" {
  tab = open_tab("/")
  tab.click("Hear all three")
  wait(1500ms)
  (button, count) = each(("Stop", 1), ("Clap", 2))
  tab.click(button)
  wait(6s)
  expect sounds().size == count
  expect tab.attribute("As it happened", "aria-pressed") == "true"
}

test "a shuffle stays as it is until it's shuffled again" {
  tab = open_tab("/")
  for button in ["Shuffled", "Clap", "Shuffle again"] {
    tab.click(button)
    wait(2s)
  }

  [first, same, fresh] = sounds() else panic("there were three claps")
  expect first == same and first != fresh and first.size == fresh.size
}

test "new dates are shown as they happened" {
  tab = open_tab("/")
  tab.click("Evened")
  tab.paste("Dates", lopsided)
  expect tab.attribute("As it happened", "aria-pressed") == "true"
}
