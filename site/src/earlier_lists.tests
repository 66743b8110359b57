// A list that's replaced is kept, and can be brought back.
import test_tabs { in_row, open_blank_tab, open_tab, wait }
import ./app
import ./speaker { Speaker }
import ./support/ears { Ears }
import ./support/samples { my_books }
import ./support/tabs { earlier_lists, ends, is_stored, opened_with, paste_outside, years_kept }

with test_tabs, Speaker = Ears {}

test "a key that's typed in an example doesn't lose one's own list" {
  tab = opened_with(my_books)
  tab.click("Swims")
  tab.press_in("Dates", "space")
  edited_swims = tab.value("Dates")
  wait(21s)
  tab.reload()
  expect earlier_lists(tab) == ["2026-01-05 Emma 3 events"]
  tab.click("Bring back")
  expect tab.value("Dates") == my_books
  expect earlier_lists(tab) == ["{edited_swims.lines()[0].trim()} 90 events"]
}

const kept_notice = "Your list was kept in Earlier lists."

test "a list is brought back with its order of day and month" {
  tab = opened_with("3/4/2026\n5/4/2026")
  tab.type("3/4/2026 means", "3 April")
  paste_outside(tab, "hello")
  tab.add_file("one.txt", "text/plain", "2020-01-01".bytes)
  tab.drop_files("Dates", ["one.txt"])
  tab.reload()
  expect earlier_lists(tab) == ["hello 0 events", "3/4/2026 2 events"]
  tab.click(in_row("3/4/2026", "Bring back"))
  expect ends(tab) == ["3 Apr 2026", "5 Apr 2026"]
}

test "five lists are kept, and the same text once" {
  tab = open_tab("/")
  for year in 2021..=2027 { paste_outside(tab, "{year}-01-01") }

  expect years_kept(tab) == "2026 2025 2024 2023 2022" and tab.count("Undo") == 1
  wait(21s)
  tab.click(in_row("2022-01-01", "Bring back"))
  expect years_kept(tab) == "2027 2026 2025 2024 2023"
  paste_outside(tab, "2025-01-01")
  paste_outside(tab, "2028-01-01")
  expect years_kept(tab) == "2025 2022 2027 2026 2024"
}

test "Clear keeps nothing, and Forget leaves nothing in the browser" {
  tab = opened_with(my_books)
  paste_outside(tab, "2020-01-01")
  tab.click("Clear")
  expect earlier_lists(tab) == ["2026-01-05 Emma 3 events"] and is_stored(tab, "Emma")
  expect tab.is_visible("Earlier lists") and tab.is_visible(kept_notice)
  tab.click("Forget")
  expect not tab.is_visible(kept_notice)
  tab.reload()
  expect not tab.is_visible("Earlier lists")
  expect not is_stored(tab, "Emma") and not is_stored(tab, "2020-01-01")
}

test "Clear can be undone for 20 seconds, and then the list is gone" {
  tab = opened_with("2026-03-04")
  tab.click("Clear")
  wait(19s)
  expect tab.is_visible("Your earlier dates are gone.") and tab.is_visible("Undo")
  wait(2s)
  expect not tab.is_visible("Your earlier dates are gone.") and not tab.is_visible("Undo")
  expect tab.value("Dates") == "" and earlier_lists(tab) == []
}

test "an Undo brings a list back, and keeps what was done meanwhile" {
  tab = opened_with(my_books)
  if each(true, false) { tab.click("Clear") } else { paste_outside(tab, "2020-01-01") }

  tab.type("Dates", "2021-01-01")
  tab.click("Undo")
  expect tab.value("Dates") == my_books and earlier_lists(tab) == ["2021-01-01 1 event"]
}

test "earlier lists show beside an example, each by its first line that isn't blank" {
  tab = opened_with("\r\n \u{a0}\r  Books\r2026-01-05")
  paste_outside(tab, "2020-01-01")
  tab.click("Full moons")
  expect earlier_lists(tab) == ["Books 1 event"]
  tab.click("Bring back")
  expect tab.value("Dates") == "\n \u{a0}\n  Books\n2026-01-05"
  expect earlier_lists(tab) == ["2020-01-01 1 event"]
}

test "a blank list isn't kept, and nor is one that's replaced by itself" {
  tab = open_tab("/")
  tab.click("Your own dates")
  tab.paste("Dates", " \n\t\u{a0}\n")
  paste_outside(tab, my_books)
  paste_outside(tab, my_books.replace("\n", "\r\n"))
  expect earlier_lists(tab) == [] and not tab.is_visible(kept_notice)
}

test "a double click forgets only one list" {
  tab = open_tab("/")
  for year in 2021..=2023 { paste_outside(tab, "{year}-01-01") }

  wait(21s)
  tab.double_click(in_row("2022-01-01", "Forget"))
  expect years_kept(tab) == "2021"
}

test "an Undo doesn't bring back what another tab has forgotten" {
  (tab, other) = (open_tab("/"), open_tab("/"))
  tab.paste("Dates", my_books)
  paste_outside(tab, "2020-01-01")
  other.click("Forget")
  tab.click("Undo")
  expect tab.value("Dates") == "2020-01-01" and tab.is_visible("That list is no longer kept.")
}

test "a tab that has been asleep keeps what the others saved meanwhile" {
  tab = open_blank_tab()
  tab.store(:local, "own-list", `{"text":"2021-01-01","pick":"all_dates"}`)
  tab.visit("/")
  expect tab.value("Dates") == "2021-01-01"
  kept = `{"number":1,"list":{"text":"2021-01-01","pick":"all_dates"},"event_count":1}`
  tab.store(:local, "earlier-list/0", kept, is_heard: false)
  tab.store(:local, "own-list", `{"text":"2022-01-01","pick":"all_dates"}`, is_heard: false)
  paste_outside(tab, "2023-01-01")
  expect years_kept(tab) == "2022 2021"
}
