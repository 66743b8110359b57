test "the clap starts and ends in silence, and is loudest in its first millisecond" {
  levels = synthesize().map(level => Int(level).abs())
  expect levels.size == 6144
  expect levels.first() == 0 and levels.last() == 0
  expect levels[..384].max() == full_level
  expect levels[3072..].all(level => level < full_level / 20)
}
