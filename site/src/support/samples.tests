// Lists of dates that several files' tests share.
import time { Date }

pub const my_books = "2026-01-05 Emma\n2026-01-20 Kim\n2026-02-09 Dune"

// The first is a Monday.
pub const my_notes = """
  2026-03-02 09:00:00
  2026-03-02 09:00:20
  2026-03-02 09:01:10
  2026-03-04 23:59:50
  2026-03-05 00:00:10
  2026-03-08 18:30:00
  2026-03-09 07:15:00
  2026-04-01 12:00:00
  """

// Every `step`th day from the first to the last.
pub fn days(first: Str, last: Str, step: Int = 1) -> List<Text> {
  [from, to] = [first, last].filter_map(day => Date.parse(day)) else panic("both are days")
  from.through(to).chunks(step).list().map(run => "{run[0]}")
}
