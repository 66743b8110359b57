// Making the echo last as long as the listener asks.
import test_tabs { BrowserTab, css, open_tab, wait }
import ./app
import ./rules/notes
import ./rules/wav
import ./speaker { Speaker }
import ./support/ears { Ears, echoes_in, mean_and_swing, sounds }
import ./support/samples { days }
import ./support/tabs { choose_day, offers, opened_with, paste_outside, pitch, tally }

with test_tabs, Speaker = Ears {}

const field = "Make it last"
const slider = "Pitch of the typical gap"
const what_it_takes = "It takes 0.1 to 30 seconds, in whole tenths."

// These are 101 days.
fn with_my_days() -> BrowserTab { opened_with(days("2026-01-01", "2026-04-11").join("\n")) }

// These are 6,001.
fn with_many_days() -> BrowserTab { opened_with(days("2010-01-01", "2026-06-06").join("\n")) }

fn enter(tab: BrowserTab, typed: Str) {
  tab.type(field, typed)
  tab.press("enter")
}

fn slider_note(tab: BrowserTab) -> Text {
  notes.name(tab.value(slider).to_int() else panic("the slider has a number"))
}

fn lengths(tab: BrowserTab) -> List<Text> {
  tab.texts(css(".figures dd:nth-of-type(2)")).map(figure => figure.replace(" of sound", ""))
}

fn remark(tab: BrowserTab) -> Text { tab.texts(css("#length-note")).join("") }

// The samples from the latest sound's first echo to its last, which rings for 768.
fn first_to_last() -> Int? { sounds().last().map(sound => sound.size - 19_200 - 768) }

test "an echo lasts as long as it's asked to, when it's played and when it's saved" {
  tab = with_my_days()
  expect tab.value(field) == "" and pitch(tab) == "G♯3 · 208 Hz" and lengths(tab)[1] == "481 ms"
  enter(tab, "2")
  expect pitch(tab) == "50 Hz" and slider_note(tab) == "G1" and remark(tab) == ""
  expect lengths(tab) == ["20 ms", "2 seconds"] and tab.value(field) == "2"
  expect tab.texts(css(".verdict p")) == ["One comes about every day, which rings at 50 Hz."]
  expect tab.texts(css(".level text")) == ["25 Hz", "50 Hz", "100 Hz"]
  wait(3s)
  tab.click("Save the sound")
  [heard] = sounds() else panic("there was one clap")
  expect tab.downloads().map(file => file.body) == [wav.encode(heard)]
  expect echoes_in(heard) == List.filled_by(101, i => (960 * i, 1))
  expect heard[19_200..19_968] == heard[..768].map(sample => sample / 2.0)
}

test "the figures are those of the pitch, once it's rounded to a hertz" {
  tab = with_my_days()
  enter(tab, "0.3")
  expect pitch(tab) == "333 Hz" and lengths(tab)[1] == "300 ms" and slider_note(tab) == "E4"
  enter(tab, "1.6")
  expect pitch(tab) == "63 Hz"
  enter(tab, "0.1")
  expect pitch(tab) == "1,000 Hz"
  enter(tab, "0.7")
  expect pitch(tab) == "143 Hz" and lengths(tab)[1] == "699 ms" and first_to_last() == 33_567
}

test "anything but a length changes nothing, and the page says what it takes" {
  tab = with_my_days()
  enter(tab, "2")
  for typed in ["0", "31", "-1", "1.25", "two"] {
    enter(tab, typed)
    expect remark(tab) == what_it_takes and sounds().size == 1 and pitch(tab) == "50 Hz"
  }

  enter(tab, "1")
  expect remark(tab) == "" and pitch(tab) == "100 Hz"
}

test "Enter always claps, leaving claps only after a change, and typing never does" {
  tab = with_my_days()
  tab.type(field, "0.5")
  expect sounds().is_empty() and pitch(tab) == "G♯3 · 208 Hz"
  tab.focus("Clap")
  expect sounds().size == 1 and pitch(tab) == "200 Hz"
  tab.press_in(field, "enter")
  expect sounds().size == 2
  tab.focus("Clap")
  expect sounds().size == 2
}

test "the slider takes over, and Enter in the blank field leaves it be" {
  tab = with_my_days()
  enter(tab, each("2", "31"))
  tab.type(slider, "24")
  expect tab.value(field) == "" and lengths(tab)[1] == "909 ms" and remark(tab) == ""
  tab.focus(field)
  claps = sounds().size
  tab.press("enter")
  expect pitch(tab) == "A2 · 110 Hz" and sounds().size == claps
}

test "Choose for me, or blanking the field, claps at the page's own note" {
  tab = with_my_days()
  enter(tab, each("2", "31"))
  if each(true, false) { tab.click("Choose for me") } else { enter(tab, "") }
  expect tab.value(field) == "" and pitch(tab) == "G♯3 · 208 Hz" and remark(tab) == ""
  expect first_to_last() == 23_077 and tab.is_disabled("Choose for me")
}

test "a length doesn't outlast a reload, new dates or a new unit" {
  tab = with_my_days()
  enter(tab, "2")
  match each("reload", "dates", "unit") {
    "reload" => tab.reload()
    "dates" => paste_outside(tab, days("2025-01-01", "2025-04-11").join("\n"))
    else => tab.type("Count by", "day")
  }

  expect tab.value(field) == "" and pitch(tab) == "G♯3 · 208 Hz"
}

test "new dates from another tab blank a length that's half typed" {
  tab = with_my_days()
  tab.type(field, "2")
  tab.store(:local, "own-list", `{"text":"2021-01-01\n2021-01-02"}`)
  expect tally(tab) == "2 events" and tab.value(field) == ""
  tab.focus("Clap")
  expect sounds().is_empty()
}

test "a new stretch blanks the field, and a length that hits a note sounds as the note does" {
  tab = with_my_days()
  enter(tab, "2")
  choose_day(tab, "To", "2026-02-25")
  expect tally(tab) == "56 of 101 events" and tab.value(field) == "" and pitch(tab) == "A2 · 110 Hz"
  enter(tab, "1")
  expect pitch(tab) == "A1 · 55 Hz"
  tab.click("Save the sound")
  for note in ["13", "12"] { tab.type(slider, note) }
  expect tab.value(field) == "" and slider_note(tab) == "A1"
  tab.click("Save the sound")
  [fitted, slid] = tab.downloads() else panic("two files were saved")
  expect fitted == slid
}

test "a length that's left for the Save button is in the file" {
  tab = with_my_days()
  tab.type(field, "2")
  tab.click("Save the sound")
  expect tab.downloads().map(file => file.body.size) == [44 + 2 * (19_200 + 96_000 + 768)]
}

test "the three stairways and the blind test's doors all last that long" {
  tab = open_tab("/")
  tab.click("Swims")
  enter(tab, "0.6")
  expect pitch(tab) == "115 Hz"
  for i, button in [
    "As it happened", "Evened", "Shuffled", "Clap at door A", "Clap at door B", "Clap at door C",
  ] {
    if i == 3 { tab.click("Test your ears") }
    tab.click(button)
    expect sounds().size == 3 + i and first_to_last() == 600 * 48
  }

  tab.press("escape")
  tab.click("Full moons")
  expect tab.value(field) == ""
}

test "the offer of a coarser unit goes by the page's own note" {
  set_time_limit(2m)
  tab = with_many_days()
  expect offers(tab) == ["Count by the week"]
  for (typed, fitted) in [("30", "200 Hz"), ("2", "3,000 Hz")] {
    enter(tab, typed)
    expect pitch(tab) == fitted and offers(tab) == ["Count by the week"]
  }

  tab.click("Count by the week")
  expect tab.value(field) == "" and pitch(tab) == "A6 · 1,760 Hz"
}

test "an echo isn't drawn out until its typical gap is too low to hear" {
  tab = with_my_days()
  enter(tab, "30")
  expect pitch(tab) == "20 Hz" and slider_note(tab) == "A0" and offers(tab) == []
  expect remark(tab) == "The nearest in hearing range is 5 seconds."
  expect tab.texts(css(".verdict h2")) == ["A steady tone"]
  wait(4s)
  expect lengths(tab) == ["50 ms", "5 seconds"] and first_to_last() == 5 * 48_000
}

test "nor is it hurried until that's too high" {
  // These span 38,400 typical gaps.
  tab = opened_with(
    ["00:00:00", "00:00:01", "00:00:02", "10:40:00"].map(at => "2026-01-01 {at}").join("\n")
  )
  enter(tab, "3")
  expect pitch(tab) == "12,800 Hz" and slider_note(tab) == "A7" and remark(tab) == ""
  enter(tab, "0.1")
  expect pitch(tab) == "19,200 Hz" and remark(tab) == "The nearest in hearing range is 2 seconds."
  wait(1s)
  expect lengths(tab)[1] == "2 seconds" and first_to_last() == 2 * 48_000
}

test "another date order keeps the length, and fits it again" {
  // By the month these span 396 days with a typical 31, and by the day 366 with a typical 1.
  tab = opened_with("1/1/2025\n2/1/2025\n3/1/2025\n2/1/2026")
  tab.type("3/4/2026 means", "month_first")
  enter(tab, "0.5")
  expect pitch(tab) == "26 Hz"
  tab.type("3/4/2026 means", "day_first")
  expect tab.value(field) == "0.5" and pitch(tab) == "732 Hz"
}

test "dragging the slider takes over from a length that's half typed" {
  tab = with_my_days()
  tab.type(field, "2")
  tab.point_at(slider, 100.0, 8.0)
  tab.pointer_down()
  tab.point_at(slider, 0.0, 8.0)
  tab.pointer_up()
  expect tab.value(field) == "" and pitch(tab) == "A0 · 28 Hz"
  enter(tab, "2")
  expect slider_note(tab) == "G1"
}

test "the Save button is pressed, though leaving the field for it takes a warning away" {
  tab = opened_with("2026-01-01\n2026-01-02\n2026-01-03\n2126-01-01")
  tab.resize(1280, each(800, 1400))
  expect tab.count(css(".alert")) == 1
  tab.type(field, "2")
  tab.click("Save the sound")
  expect tab.count(css(".alert")) == 0 and tab.downloads().size == 1
  expect tab.is_focused("Save the sound") and sounds().size == 1
}

test "Choose for me drops a length that's half typed" {
  tab = with_my_days()
  tab.type(field, "2")
  tab.click("Choose for me")
  tab.focus("Clap")
  expect tab.value(field) == "" and pitch(tab) == "G♯3 · 208 Hz" and first_to_last() == 23_077
}

test "a high tone is played and saved about zero" {
  set_time_limit(3m)
  tab = with_many_days()
  for (typed, shown) in [
    ("", "A6 · 1,760 Hz"), ("2", "3,000 Hz"), ("1", "6,000 Hz"), ("0.6", "10,000 Hz"),
  ] {
    if typed == "" { tab.click("Clap") } else { enter(tab, typed) }
    wait(5s)
    tab.click("Save the sound")
    heard = sounds().last() else panic("there was a clap")
    expect pitch(tab) == shown and tab.downloads().last()?.body == wav.encode(heard)
    (mean, swing) = mean_and_swing(heard)
    expect mean.abs() <= 0.01
    if typed == "2" { expect swing >= 0.06 }
  }
}
