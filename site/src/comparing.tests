import test_tabs { BrowserTab, css, open_tab, wait }
import ./app
import ./rules/wav
import ./speaker { Speaker }
import ./support/ears { Ears, echoes_in, sounds }
import ./support/samples { days }
import ./support/tabs { opened_with, pitch, tally }

with test_tabs, Speaker = Ears {}

// The gaps are 11, 0, 22 and 55 days, and 22 is typical. The page plays that at 110 Hz.
const lopsided = "2026-01-01\n2026-01-12\n2026-01-12\n2026-02-03\n2026-03-30"

// Where the steps stand in the picture, from its left edge.
fn drawn_steps(tab: BrowserTab) -> List<F64> {
  path = tab.attribute(css(".joints"), "d") else panic("the joints have a path")
  path.split('M').list().filter_map(joint => joint.cut(',').0.to_float())
}

test "each stairway is drawn from its own gaps, between the same ends" {
  tab = opened_with(lopsided)
  expect drawn_steps(tab) == [190.0, 277.5, 277.5, 452.5, 890.0]
  tab.click("Evened")
  expect drawn_steps(tab) == [190.0, 365.0, 540.0, 715.0, 890.0]
  tab.click("Shuffled")
  places = drawn_steps(tab)
  expect List.filled_by(4, i => places[i + 1] - places[i]).sorted() == [0.0, 87.5, 175.0, 437.5]
}

test "the cards name each stairway's sound, and the answer explains the one that's faced" {
  tab = open_tab("/")
  expect tab.texts(css(".title span")) == ["A rising chirp", "A steady tone", "A rustle"]
  tab.click("Evened")

  // The books are 955 days from first to last, in 63 gaps, and the typical 13 days get 147 Hz.
  expect tab.texts(css(".verdict p")) == ["One comes about every 15.2 days, which rings at 126 Hz."]
}

test "all three are heard in turn, and are equally long" {
  set_time_limit(2m)
  tab = open_tab("/")
  tab.click("Hear all three")
  for label in ["As it happened", "Evened", "Shuffled"] {
    expect tab.texts(css(".cards [aria-pressed=true] strong")) == [label]
    wait(1700ms)
  }

  heard = sounds()
  expect heard.size == 3 and heard.all(sound => sound.size == heard[0].size)
  expect heard[0] != heard[1] and heard[1] != heard[2] and heard[2] != heard[0]
}

test "Stop, or another clap, ends the round of three" {
  set_time_limit(2m)
  tab = open_tab("/")
  tab.click("Hear all three")
  wait(1200ms)
  (button, count) = each(("Stop", 1), ("Clap", 2))
  tab.click(button)
  wait(6s)
  expect sounds().size == count
  expect tab.attribute("As it happened", "aria-pressed") == "true"
}

test "a shuffle stays as it is until it's shuffled again" {
  tab = open_tab("/")
  for button in ["Shuffled", "Clap", "Shuffle again"] {
    tab.click(button)
    wait(2s)
  }

  [first, same, fresh] = sounds() else panic("there were three claps")
  expect first == same and first != fresh and first.size == fresh.size
}

test "new dates are shown as they happened" {
  tab = open_tab("/")
  tab.click("Evened")
  tab.paste("Dates", lopsided)
  expect tab.attribute("As it happened", "aria-pressed") == "true"
}

test "each event echoes once, simultaneous ones add up, and all three share the scale" {
  tab = opened_with(lopsided)
  tab.type("Pitch of the typical gap", "0")
  for button in ["As it happened", "Evened", "Shuffled"] {
    tab.click(button)
    wait(1s)
  }

  // At 28 Hz the typical 22 days take 1,714 samples, so each 11 take 857.
  [.., yours, evened, shuffled] = sounds().map(sound => {
    echoes_in(sound).map(((place, claps)) => ((place + 2) / 857, (place + 2) % 857 <= 4, claps))
  }) else panic("there were three claps")

  expect yours == [(0, true, 1), (1, true, 2), (3, true, 1), (8, true, 1)]
  expect evened == [(0, true, 1), (2, true, 1), (4, true, 1), (6, true, 1), (8, true, 1)]
  expect shuffled.sum(echo => echo.2) == 5 and shuffled.last()?.0 == 8
}

test "the figures follow the scale, and don't change with the stairway" {
  tab = opened_with(lopsided)
  expect pitch(tab) == "A2 · 110 Hz" and tab.is_disabled("Choose for me")
  tab.type("Pitch of the typical gap", "36")
  tab.click(each("As it happened", "Evened", "Shuffled"))
  expect pitch(tab) == "A3 · 220 Hz"
  expect tab.texts(css(".figures dd")) == [
    "22 days", "4.5 ms of sound", "78 cm of stone", "88 days", "18.2 ms of sound", "3.1 m of stone",
  ]
  tab.click("Choose for me")
  expect pitch(tab) == "A2 · 110 Hz"
}

test "an example is heard whole at its own scale, whatever came before" {
  tab = open_tab("/")
  tab.type("Pitch of the typical gap", "0")
  tab.click("Evened")
  tab.click("Swims")
  expect tab.is_enabled("Stop") and tab.texts(css(".verdict h2")) == ["A buzz"]
  wait(2s)

  // The swims span 69 typical gaps, and C♯3 is the lowest note that fits them in half a second.
  expect pitch(tab) == "C♯3 · 139 Hz"
  expect sounds().last()?.size == 19_200 + (69 * 48_000).ceil_div(139) + 768
}

test "an echo of many seconds arrives in order, with nothing lost at the seams" {
  tab = opened_with("2026-01-01\n2026-01-02\n2026-01-03\n2026-01-18\n2026-01-19\n2026-06-18")
  tab.type("Pitch of the typical gap", "0")
  tab.click("Clap")
  wait(8s)
  heard = echoes_in(sounds().last() else [])
  expect heard.map(((place, _)) => (place * 28 + 100) / 48_000) == [0, 1, 2, 17, 18, 168]
  expect Speaker.queue.calls.last()?.args.second == 6
}

test "a mistyped year is pointed out" {
  tab = opened_with("2026-03-05\n1026-03-04\n2026-03-04\n2026-03-06")

  // That's 365,243 days, at 1,760 a second.
  expect tab.texts(css(".alert")) == [
    "The silence from 4 Mar 1026 to 4 Mar 2026 takes 3.5 minutes to play. If that's a surprise, check those dates.",
  ]
}

test "a silence is pointed out only if it takes over ten seconds" {
  seconds = "2026-03-04 00:00:00\n2026-03-04 00:00:01\n2026-03-04 00:00:02"
  tab = opened_with("{seconds}\n2026-03-04 04:53:22")
  expect pitch(tab) == "A6 · 1,760 Hz" and tab.count(css(".alert")) == 0
  tab.type("Dates", "{seconds}\n2026-03-04 04:53:23")
  expect tab.texts(css(".alert")) == [
    "The silence from 4 Mar 2026, 00:00:02 to 4 Mar 2026, 04:53:23 takes 10 seconds to play. If that's a surprise, check those dates.",
  ]
}

test "events that all happened at once knock, and have no scale to set" {
  tab = opened_with(each("2026-01-01", "2026-01-01\n2026-01-01"))
  expect tab.texts(css(".title span")) == ["One knock", "One knock", "One knock"]
  expect tab.count(css(".tuning")) == 0
  tab.click("Clap")
  expect echoes_in(sounds()[0]).size == 1
}

test "the saved file is the sound that was heard" {
  tab = opened_with(lopsided)
  tab.click("Evened")
  tab.click("Save the sound")
  [file] = tab.downloads() else panic("one file was saved")
  expect file.name == "echo-evened.wav" and file.body == wav.encode(sounds()[0])
}

test "an echo of minutes isn't saved" {
  tab = opened_with("2026-03-05\n1026-03-04\n2026-03-04\n2026-03-06")
  tab.click("Save the sound")
  expect tab.downloads().is_empty()
  expect tab.is_visible("This echo is too long to save. The most is a minute.")
}

test "the keys do what the sheet says, but not while dates are being typed" {
  tab = opened_with(lopsided)
  tab.press_in("Dates", "2")
  expect sounds().is_empty()
  tab.focus("Clap")
  for (key, label) in [
    ("2", "Evened"), ("c", "Evened"), ("s", "Shuffled"), ("1", "As it happened"),
  ] {
    tab.press(key)
    expect tab.texts(css(".cards [aria-pressed=true] strong")) == [label]
  }

  expect sounds().size == 4 and tab.is_enabled("Stop")
  tab.press("escape")
  expect tab.is_disabled("Stop")
}

test "the key 3 plays the shuffled stairway, and then the key a plays all three" {
  set_time_limit(2m)
  tab = open_tab("/")
  tab.focus("Clap")
  tab.press("3")
  expect tab.texts(css(".cards [aria-pressed=true] strong")) == ["Shuffled"]
  wait(2s)
  tab.press("a")
  for label in ["As it happened", "Evened", "Shuffled"] {
    expect tab.texts(css(".cards [aria-pressed=true] strong")) == [label]
    wait(1700ms)
  }

  [shuffled, first, second, third] = sounds() else panic("there were four claps")
  expect third == shuffled and first != shuffled and second != shuffled and first != second
  expect tab.texts(css(".cards [aria-pressed=true] strong")) == ["Shuffled"]
}

test "the slider moves when the page chooses again" {
  tab = open_tab("/")
  tab.point_at("Pitch of the typical gap", 20.0, 8.0)
  tab.pointer_down()
  tab.point_at("Pitch of the typical gap", 0.0, 8.0)
  tab.pointer_up()
  expect pitch(tab) == "A0 · 28 Hz" and sounds().size == 1
  (button, note) = each(("Choose for me", "29"), ("Swims", "28"))
  tab.click(button)
  expect tab.value("Pitch of the typical gap") == note
}

test "the most events that fit are all heard, over the right length of time" {
  set_time_limit(2m)
  tab = opened_with(days("1970-01-01", "1997-05-18").join("\n"))
  expect tally(tab) == "10,000 events"
  tab.set_frame_rate(2)
  expect tab.texts(css(".verdict p")) == ["One comes about every day, which rings at 1,760 Hz."]
  tab.click("Clap")
  wait(7s)
  expect sounds()[0].size == 19_200 + (9999 * 48_000).ceil_div(1760) + 768
  expect sounds()[0].all(sample => sample.abs() <= 0.9)
}

test "a drag that ends where it began doesn't leave the slider stuck" {
  tab = open_tab("/")
  tab.type("Pitch of the typical gap", "0")
  tab.point_at("Pitch of the typical gap", 4.0, 8.0)
  tab.pointer_down()
  tab.point_at("Pitch of the typical gap", 100.0, 8.0)
  tab.point_at("Pitch of the typical gap", 0.0, 8.0)
  tab.pointer_up()
  tab.paste("Pitch of the typical gap", lopsided)
  expect tab.value("Pitch of the typical gap") == "24"
}

// The pieces of each path that matches, which are its bars, stars or faces.
fn pieces(tab: BrowserTab, selector: Str) -> List<Text> {
  path = tab.attribute(css(selector), "d") else panic("it's a path")
  path.split('M').list().filter(piece => not piece.is_empty()).map(piece => "{piece}")
}

test "the stars and the stones are the faced stairway's" {
  tab = opened_with(lopsided)

  // The sky runs from 55 days at 170 to 11 days at 50, which puts 22 days at 101.7.
  expect pieces(tab, ".stars") == ["233.8,50.0h0", "365.0,101.7h0", "671.3,170.0h0"]
  tab.click("Evened")
  expect pieces(tab, ".stars")
    == ["277.5,101.7h0", "452.5,101.7h0", "627.5,101.7h0", "802.5,101.7h0"]
  expect pieces(tab, ".risers")[1] == "365.0,383.0L365.0,346.0L331.0,329.0L331.0,366.0Z"
  expect pieces(tab, ".treads")[1] == "365.0,346.0L540.0,346.0L506.0,329.0L331.0,329.0Z"
}

test "each card's waveform has a burst where its own echoes fall" {
  tab = opened_with(lopsided)
  tab.type("Pitch of the typical gap", "0")

  // The sound is 7,626 samples long in 280 slices, so each 11 days take 31.5 of them.
  bursts = ["yours", "evened"].map(kind => {
    slices = pieces(tab, ".voice-{kind} .waveform").filter_map(bar => bar.cut('.').0.to_int())
    slices.filter(slice => not slices.has(slice - 1))
  })

  expect bursts[0] == [0, 31, 94, 251] and bursts[1] == [0, 62, 125, 188, 251]
}

test "the shuffled stairway of a short list isn't the listener's own" {
  tab = opened_with("2026-01-01\n2026-01-02\n2026-01-04\n2026-01-07")
  yours = drawn_steps(tab)
  tab.click("Shuffled")
  expect drawn_steps(tab) != yours
}

test "a burst of events in a few seconds is evened without a chirp" {
  tab = opened_with(List.filled_by(800, i => "2026-03-04 10:00:0{i / 300}").join("\n"))
  tab.type("Pitch of the typical gap", "0")
  expect tab.texts(css(".voice-evened .title span")) == ["A steady tone"]
}

test "evened steps that are too close together to hear aren't called a tone" {
  tab = opened_with(List.filled_by(900, i => "2026-03-0{1 + i / 300}").join("\n"))
  tab.click("Evened")

  // That's 899 gaps in two days, and a day is played at 110 Hz.
  expect tab.texts(css(".verdict > *"))
    == ["Too high to hear", "One comes every 3.2 minutes, which at this scale is 49.4 kHz."]
}
