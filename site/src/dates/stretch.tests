import ./reading { Choices, read_text }

type DayOfMarch = Int where 1 <= it <= 9
type Most = Int where 0 <= it <= 6

fn in_march(day: DayOfMarch) -> Date { Date { year: 2026, month: 3, day } }

// Their zones put some of these after events of the next day.
fn events_on(days: [DayOfMarch]) -> List<Event> {
  lines = days.map(
    day => "{in_march(day)} {if day % 2 == 0 { "23:00:00 -0800" } else { "01:00:00 +0900" }}"
  )
  read_text(lines.join("\n"), Choices {}).events
}

test "the latest starts on the earliest day that leaves few enough" (
  days: List<DayOfMarch>,
  from: DayOfMarch?,
  to: DayOfMarch?,
  most: Most,
) {
  stretch = Stretch { from: from.map(in_march), to: to.map(in_march) }
  held = days.filter(day => day >= (from else 1) and day <= (to else 9))
  expect stretch.count(events_on(days)) == held.size
  if held.size <= most { return }
  fitting = held.filter(first => held.count(day => day >= first) <= most)
  expect stretch.latest_from(events_on(days), most) == fitting.min().map(in_march)
}
