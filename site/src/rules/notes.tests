fn steady(gap_count: Int) -> Stairway { Stairway.of(List.filled_by(gap_count + 1, i => i * 1000)) }

test "notes have the piano's names and pitches" {
  expect (name(0), pitch(0)) == ("A0", 28)
  expect (name(39), pitch(39)) == ("C4", 262)
  expect (name(48), pitch(48)) == ("A4", 440)
  expect (name(84), pitch(84)) == ("A7", 3520)
}

test "each note is higher than the one before" {
  for note in 1..=84 { expect pitch(note - 1) < pitch(note) }
}

test "a longer stairway gets a higher note, within limits" {
  expect name(best_for(steady(0))) == "A2"
  expect name(best_for(steady(20))) == "A2"
  expect name(best_for(steady(215))) == "A4"
  expect name(best_for(steady(9000))) == "A6"
}
