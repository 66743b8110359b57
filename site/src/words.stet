// Puts the page's figures and verdicts into plain English.
import ./dates/counting { Counted }
import ./rules/character { Character }
import ./rules/notes
import ./rules/scale { Pitch, Scale }

const units: [(F64, Str); 5] = [
  (365.25 * 86_400.0, "year"),
  (86_400.0, "day"),
  (3600.0, "hour"),
  (60.0, "minute"),
  (1.0, "second"),
]

const zeros = ascii_set("0")

// Gives a figure to about three digits, with no needless zeros after the point.
pub fn figure(amount: F64) -> Text {
  places = if amount < 1.0 { 2 } else if amount < 100.0 { 1 } else { 0 }
  fixed = amount.to_fixed(places)
  (whole, fraction) = fixed.cut('.')
  digits = (fraction else "").trim_end_chars(zeros)
  grouped = whole.to_int()?.with_commas() else whole
  if digits.is_empty() { grouped } else { "{grouped}.{digits}" }
}

pub fn duration(seconds: F64) -> Text {
  (size, unit) =
    units.first_where(it => seconds >= it.0) else return "{figure(seconds * 1000.0)} ms"
  amount = figure(seconds / size)
  if amount == "1" { "1 {unit}" } else { "{amount} {unit}s" }
}

// A length of the events' own time.
pub fn period(milliseconds: Int) -> Text { duration(F64(milliseconds) / 1000.0) }

fn how_often(milliseconds: Int) -> Text {
  length = period(milliseconds)
  "every {length.strip_prefix("1 ") else length}"
}

pub fn distance(meters: F64) -> Text {
  if meters >= 1000.0 { return "{figure(meters / 1000.0)} km" }
  if meters >= 1.0 { "{figure(meters)} m" } else { "{figure(meters * 100.0)} cm" }
}

pub fn frequency(hertz: F64) -> Text {
  if hertz < 0.01 { return "< 0.01 Hz" }
  if hertz >= 10_000.0 { return "{figure(hertz / 1000.0)} kHz" }
  "{figure(if hertz >= 20.0 { hertz.round() } else { hertz })} Hz"
}

// A scale's pitch is given to the hertz, with a note's name only if the note has just that pitch.
pub fn named_pitch(pitch: Pitch) -> Text {
  (note, hertz) = (notes.nearest(pitch), "{pitch.with_commas()} Hz")
  if notes.pitch(note) == pitch { "{notes.name(note)} · {hertz}" } else { hertz }
}

// A coarse unit can make anything sound steady, so this goes beside the verdict.
pub fn as_counted(counted: Counted) -> Text {
  name = counted.unit.name
  events = counted.events.size.with_noun("event", "events")
  filled = counted.filled_units().with_noun(name, "different {name}s")
  "Counted by the {name}: {events} in {filled}."
}

pub data Verdict { name: Text, reason: Text }

// Echoes that come more slowly than this many a second are heard one by one.
const lowest_tone = 20.0
const highest_tone = 20_000.0

pub fn verdict(character: Character, scale: Scale) -> Verdict {
  (name, reason): (Text, Text) = match character {
    :knock => ("One knock", "Everything happened at once, so it all comes back at once.")
    :taps => ("A few taps", "There are too few gaps for a pattern. Try a dozen dates or more.")
    :chirp(early, late) if late < early =>
      ("A rising chirp", "The pace quickens, from one {how_often(early)} to one {how_often(late)}.")
    :chirp(early, late) => (
      "A falling chirp",
      "The pace slackens, from one {how_often(early)} to one {how_often(late)}.",
    )
    :rattle(0, _) => ("A rattle", "The events come in bursts.")
    :rattle(long_silences, percent) => (
      "A rattle",
      "The events come in bursts, and {long_silences.with_noun("long silence fills", "long silences fill")} {percent}% of the time.",
    )
    :tone(gap) if scale.hertz(gap) < lowest_tone =>
      ("A slow ticking", "One comes {how_often(gap)}, which at this scale is too slow for a tone.")
    :tone(gap) if scale.hertz(gap) > highest_tone => (
      "Too high to hear",
      "One comes {how_often(gap)}, which at this scale is {frequency(scale.hertz(gap))}.",
    )
    :tone(gap) => (
      "A steady tone",
      "One comes about {how_often(gap)}, which rings at {frequency(scale.hertz(gap))}.",
    )
    :cycle(length) =>
      ("A buzz", "The gaps are uneven, but the same {length} come round again and again.")
    :rustle => ("A rustle", "The gaps wander, with no strong beat, trend or bunching.")
  }

  Verdict { name, reason }
}
