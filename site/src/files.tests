// Files are opened all together, or not at all.
import test_tabs { css, open_tab, wait }
import ./app
import ./support/samples { my_books }
import ./support/tabs { earlier_lists, ends, opened_with, tally }

with test_tabs

test "files that are dropped together are one list, or else change nothing" {
  set_time_limit(2m)
  tab = opened_with(my_books)
  tab.add_file("2024.csv", "text/csv", "2024-01-05\n2024-06-01".bytes)
  tab.add_file("2025.csv", "text/csv", "2025-02-01\n2025-03-01\n2024-06-01\n".bytes)
  tab.drop_files("Dates", ["2024.csv", "2025.csv"])
  expect tally(tab) == "5 events"
  expect ends(tab) == ["5 Jan 2024", "1 Mar 2025"]
  expect earlier_lists(tab) == ["2026-01-05 Emma 3 events"]

  joined = tab.value("Dates")
  tab.add_file("cat.png", "image/png", [0x89, 0xff, 0xfe])
  tab.drop_files("Dates", ["2024.csv", "cat.png"])
  expect tab.is_visible("cat.png isn't a text file in UTF-8.")
  for name in ["a.txt", "b.txt"] {
    tab.add_file(name, "text/plain", "x".repeat(2_100_000).bytes)
  }

  tab.drop_files("Dates", ["a.txt", "b.txt"])
  expect tab.is_visible("These 2 files are too large together. The most is 4 MB.")
  expect tab.value("Dates") == joined and earlier_lists(tab) == ["2026-01-05 Emma 3 events"]
}

type Kind = unended | ended | ended_by_cr | marked | empty | picture

// A file of this kind holds this one line, if it holds any.
fn contents(kind: Kind, line: Str) -> List<u8> {
  match kind {
    :unended => concat([line])
    :ended => concat([line, "\r\n"])
    :ended_by_cr => concat([line, "\r"])
    :marked => concat(["\u{feff}", line, "\n"])
    :empty => []
    :picture => [0x89, 0xff, 0xfe]
  }
}

test "any files give all their lines in the order given, unless one isn't text" {
  set_time_limit(2m)
  first = Kind.all[each(0..Kind.all.size)]
  tab = open_tab("/")
  for second in Kind.all {
    for third in [Kind.unended, Kind.empty, Kind.picture] {
      files = [
        (first, "z.{first.name}", "2026-03-04 {second.name}"),
        (second, "a.{second.name}", "2026-03-04 {second.name}"),
        (third, "m.{third.name}", "2025-01-01"),
      ]
      for (kind, name, line) in files { tab.add_file(name, "", contents(kind, line)) }

      before = (tab.value("Dates"), earlier_lists(tab))
      tab.drop_files("Dates", files.map(file => file.1[..]))
      if files.first_where(file => file.0 is :picture) is some((_, name, _)) {
        expect tab.texts(css(".toast[data-kind=error]")).last()?.starts_with(name) == true
        expect (tab.value("Dates"), earlier_lists(tab)) == before
      } else {
        expect tab.value("Dates").lines()
          == files.filter(file => file.0 is not :empty).map(file => file.2[..])
      }

      wait(21s)
    }
  }
}

test "one file that's too large is named, and changes nothing" {
  set_time_limit(2m)
  tab = open_tab("/")
  tab.add_file("big.txt", "text/plain", "2026-03-04".pad_end(4_000_001).bytes)
  tab.drop_files("Dates", ["big.txt"])
  expect tab.is_visible("big.txt is too large. The most is 4 MB.")
  expect tally(tab) == "64 events"
}

test "the limit is on the size of all the files together" {
  set_time_limit(2m)
  over = each(0, 1)
  tab = open_tab("/")
  tab.add_file("a.txt", "text/plain", "2026-03-04".pad_end(3_999_990 + over).bytes)
  tab.add_file("b.txt", "text/plain", "2026-03-05".bytes)
  tab.drop_files("Dates", ["a.txt", "b.txt"])
  expect tally(tab) == if over == 0 { "2 events" } else { "64 events" }
}
