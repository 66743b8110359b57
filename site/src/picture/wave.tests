import ../rules/stairway { Stairway }

fn after(elapsed: F64) -> Wave { Wave { frame: steps.wide, elapsed, duration: 2.0 } }

test "the front waits out the pause, and then keeps pace with the echoes" {
  expect [0.3, 0.4, 0.9, 2.4, 9.0].map(time => after(time).front())
    == [0.0, 190.0, 365.0, 890.0, 890.0]
  expect Wave { ..after(0.4), duration: 0.0 }.front() == 890.0
}

test "a step ripples from when its echo is heard until that has faded" {
  laid = steps.lay_out(Stairway.of([0, 500, 2000]), steps.wide)
  rippling =
    [0.3, 0.5, 1.0, 1.3, 2.5, 3.3].map(time => after(time).ripples(laid).map(it => it.step))
  expect rippling == [[], [0], [0, 1], [1], [2], []]
}
