const square = Frame {
  width: 120.0,
  height: 100.0,
  foot: 10.0,
  head: 110.0,
  ground: 100.0,
  summit: 20.0,
}

test "steps stand where their events fall, and simultaneous ones are stacked" {
  expect lay_out(Stairway.of([50, 60, 60, 90]), square) == [
    Step { x: 10.0, end: 35.0, bottom: 100.0, top: 80.0 },
    Step { x: 35.0, end: 35.0, bottom: 80.0, top: 60.0 },
    Step { x: 35.0, end: 110.0, bottom: 60.0, top: 40.0 },
    Step { x: 110.0, end: 154.0, bottom: 40.0, top: 20.0 },
  ]
}

test "one event is one sheer step" {
  steps = lay_out(Stairway.of([50]), square)
  expect wall(steps, square) == "M10.0,100.0L10.0,20.0L154.0,20.0L154.0,100.0Z"
  expect risers(steps) == "M10.0,100.0L10.0,20.0L-24.0,3.0L-24.0,83.0Z"
}

test "dates leave the stairway's ends only when they need the room" {
  (day, moment) = ("23 Jun 2025", "23 Jun 2025, 08:43:17")
  expect narrow.date_places(day, day) == (112.0, 420.0)
  expect narrow.date_places(moment, "") == (112.0, 420.0)
  expect narrow.date_places(moment, moment) == (12.0, 488.0)
  expect wide.date_places(moment, moment) == (190.0, 890.0)
}
