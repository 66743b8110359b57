// Files are opened all together, or not at all.
import test_tabs { css, open_tab }
import ./app
import ./earlier_lists { earlier_lists, my_books }

with test_tabs

test "files that are dropped together are one list, or else change nothing" {
  set_time_limit(2m)
  tab = open_tab("/")
  tab.paste("Dates", my_books)
  tab.add_file("2024.csv", "text/csv", "2024-01-05\n2024-06-01".bytes)
  tab.add_file("2025.csv", "text/csv", "2025-02-01\n2025-03-01\n2024-06-01\n".bytes)
  tab.drop_files("Dates", ["2024.csv", "2025.csv"])
  expect tab.texts(css(".tally")) == ["5 events"]
  expect tab.texts(css(".dates text")) == ["5 Jan 2024", "1 Mar 2025"]
  expect earlier_lists(tab) == ["2026-01-05 Emma 3 events"]

  joined = tab.value("Dates")
  tab.add_file("cat.png", "image/png", [0x89, 0xff, 0xfe])
  tab.drop_files("Dates", ["2024.csv", "cat.png"])
  expect tab.is_visible("cat.png isn't a text file in UTF-8.")
  for name in ["a.txt", "b.txt"] {
    tab.add_file(name, "text/plain", "x".repeat(2_100_000).bytes)
  }

  tab.drop_files("Dates", ["a.txt", "b.txt"])
  expect tab.is_visible("These 2 files are too large together. The most is 4 MB.")
  expect tab.value("Dates") == joined and earlier_lists(tab) == ["2026-01-05 Emma 3 events"]
}
