import ./dates/reading { Choices, read_text }
import ./dates/support/hearing { stairway_of }
import ./rules/character { character_of }
import ./rules/scale { Scale, typical_gap }
import ./words

test "every line of every example is one event" {
  for example in Example.all {
    expect read_text(text_of(example), Choices {}).events.size == text_of(example).lines().size
  }
}

test "the examples have the characters that they were chosen for" {
  names = Example.all.map(example => {
    stairway = stairway_of(read_text(text_of(example), Choices {})) else panic("it has dates")
    scale = Scale { typical_gap: typical_gap(stairway), pitch: 220 }
    words.verdict(character_of(stairway), scale).name
  })

  expect names
    == ["A rising chirp", "A steady tone", "A rattle", "A falling chirp", "A buzz", "A rattle"]
}
