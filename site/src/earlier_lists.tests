// A list that's replaced is kept, and can be brought back.
import test_tabs { BrowserTab, css, open_tab, wait }
import ./app
import ./ears { Ears }
import ./speaker { Speaker }

with test_tabs, Speaker = Ears {}

pub const my_books = "2026-01-05 Emma\n2026-01-20 Kim\n2026-02-09 Dune"

// The first line and the count of each earlier list, from the top.
pub fn earlier_lists(tab: BrowserTab) -> List<Text> { tab.texts(css(".earlier li > div")) }

test "a key that's typed in an example doesn't lose one's own list" {
  tab = open_tab("/")
  tab.paste("Dates", my_books)
  tab.click("Swims")
  tab.press_in("Dates", "space")
  edited_swims = tab.value("Dates")
  wait(21s)
  tab.reload()
  expect earlier_lists(tab) == ["2026-01-05 Emma 3 events"]
  tab.click("Bring back")
  expect tab.value("Dates") == my_books
  expect earlier_lists(tab) == ["{edited_swims.lines()[0].trim()} 90 events"]
}
