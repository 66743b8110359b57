import test_tabs { BrowserTab, css, wait }
import ./app
import ./speaker { Speaker }
import ./support/ears { Ears, echoes_in, sounds }
import ./support/tabs { opened_with }

with test_tabs, Speaker = Ears {}

fn start_test() -> BrowserTab {
  tab = opened_with("2026-01-01\n2026-01-02\n2026-01-04\n2026-01-07")
  tab.type("Pitch of the typical gap", "0")
  tab.click("Test your ears")
  tab
}

// Finds the one door whose echoes are 1, 2 and then 3 days apart. A day takes 857 samples.
fn real_door(tab: BrowserTab) -> Text {
  matches = ["A", "B", "C"].filter(letter => {
    tab.click("Clap at door {letter}")
    echoes_in(sounds().last() else []).map(((place, _)) => (place + 2) / 857) == [0, 1, 3, 6]
  })

  expect matches.size == 1
  matches[0]
}

fn outcome(tab: BrowserTab) -> Text { tab.texts(css(".outcome")).join("") }

test "someone who can hear the order wins every round" {
  tab = start_test()
  for round in 1..=5 {
    expect outcome(tab) == "Round {round} of 5. Clap at each door, and then choose."
    expect tab.count(css(".profile")) == 0 and tab.count(css(".real")) == 0
    tab.click("It's {real_door(tab)}")
    if round < 5 { tab.click("Next round") }
  }

  expect outcome(tab).ends_with(
    "You found 5 of 5. Guessing does as well 0.41% of the time, so you can hear the order of these dates."
  )
  tab.click("Play again")
  door = real_door(tab)
  tab.click("It's {door}")
  expect outcome(tab) == "Yes, it was {door}. That's 1 of 1 so far."
}

test "a wrong guess shows the real door, and can't be taken back" {
  tab = start_test()
  door = real_door(tab)
  tab.click(if door == "A" { "It's B" } else { "It's A" })
  expect outcome(tab) == "No, it was {door}. That's 0 of 1 so far."
  expect tab.texts(css(".real strong")) == [door] and tab.count(css(".profile")) == 3
  expect tab.is_disabled("It's {door}") and tab.is_focused("Next round")
}

test "closing the test silences it, and the next one starts afresh" {
  tab = start_test()
  tab.click("It's A")
  tab.click("Next round")
  tab.click("Clap at door B")
  wait(100ms)
  tab.press("escape")
  expect tab.is_disabled("Stop")
  tab.click("Test your ears")
  expect outcome(tab).starts_with("Round 1 of 5.")
}

test "there's no test when every shuffle is the same" {
  tab = opened_with("2026-01-01\n2026-01-02\n2026-01-03")
  tab.click("Test your ears")
  expect tab.has_text(css("dialog"), "There's nothing to tell apart.")
}

test "three right out of five could be luck" {
  tab = start_test()
  for round in 1..=5 {
    door = real_door(tab)
    tab.click(if round <= 3 { "It's {door}" } else if door == "A" { "It's B" } else { "It's A" })

    // The real steps stand at 0, 1, 3 and 6 days, across 94 units.
    expect tab.attribute(css(".real path"), "d")?.contains("L15.7,30.0L47.0,30.0") == true
    if round < 5 { tab.click("Next round") }
  }

  expect outcome(tab)
    .ends_with("You found 3 of 5. Guessing does as well 21% of the time, so it could be luck.")
}
