test "a step stands at each event, and simultaneous events keep a step each" {
  stairway = Stairway.of([100, 130, 130, 200])
  expect stairway.gaps == [30, 0, 70]
  expect stairway.offsets() == [0, 30, 30, 100]
  expect stairway.step_count() == 4 and stairway.span == 100
}

test "evening shares out the span, and loses none of it to rounding" {
  expect Stairway.of([0, 1, 2, 90]).evened().gaps == [30, 30, 30]
  expect Stairway.of([0, 1, 2, 92]).evened().gaps == [30, 31, 31]
}

test "one event is a stairway of one step" {
  lone = Stairway.of([7])
  expect lone.offsets() == [0]
  expect lone.evened() == lone and lone.shuffled(1) == lone
}

test "the whole calendar fits in one stairway" {
  widest = Stairway.of([earliest, 0, time.max_millis])
  expect widest.evened().span == longest_span
}

test "shuffling reaches every other order about as often" {
  stairway = Stairway.of([0, 1, 3, 6])
  var seen = Map<List<Gap>, Int>()
  for seed in 0..500 { seen.get_or_insert(stairway.shuffled(seed).gaps, 0) += 1 }
  expect seen.size == 5 and not seen.has(stairway.gaps)
  expect seen.all((gaps, times) => gaps.sorted() == [1, 2, 3] and 70 <= times <= 130)
}
