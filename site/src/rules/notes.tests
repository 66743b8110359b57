fn steady(gap_count: Int) -> Stairway { Stairway.of(List.filled_by(gap_count + 1, i => i * 1000)) }

test "notes have the piano's names and pitches" {
  expect (name(0), pitch(0)) == ("A0", 28)
  expect (name(39), pitch(39)) == ("C4", 262)
  expect (name(48), pitch(48)) == ("A4", 440)
  expect (name(84), pitch(84)) == ("A7", 3520)
}

test "each note is higher than the one before" {
  for note in 1..=84 { expect pitch(note - 1) < pitch(note) }
}

test "the nearest note goes by hertz, and a tie goes to the lower" {
  for note in 0..=84 { expect nearest(pitch(note)) == note }

  // A1 is 55 Hz, A♯1 is 58 and B1 is 62.
  expect [20, 56, 57, 60, 61, 19_200].map(hertz => name(nearest(hertz)))
    == ["A0", "A1", "A♯1", "A♯1", "B1", "A7"]
}

test "a longer stairway gets a higher note, within limits" {
  expect name(best_for(steady(0))) == "A2"
  expect name(best_for(steady(20))) == "A2"
  expect name(best_for(steady(215))) == "A4"
  expect name(best_for(steady(9000))) == "A6"
}
