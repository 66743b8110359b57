// What becomes of the lists when the browser has no room for one.
import test_tabs { BrowserTab, css, in_row, open_tab }
import ./app
import ./support/samples { my_books }
import ./support/tabs { earlier_lists, is_stored, opened_with, paste_outside, years_kept }

with test_tabs

const unsaved_notice =
  "Your list couldn't be saved, for lack of room. It's kept until this page is closed."

fn press_beside(tab: BrowserTab, first_line: Str, button: Str) {
  tab.press_in(in_row(first_line, button), "enter")
}

test "a list that can't be saved is said to be, and can still be brought back" {
  tab = opened_with(my_books)
  tab.set_storage_full(true)
  paste_outside(tab, "2020-01-01")
  expect tab.is_visible(unsaved_notice)
  expect earlier_lists(tab)
    == ["2026-01-05 Emma 3 events Not saved. It goes when this page is closed."]
  expect not tab.overflows_horizontally(css(".earlier .warning"))
  tab.press_in(each("Undo", "Bring back"), "enter")
  expect tab.value("Dates") == my_books and years_kept(tab) == "2020"
}

test "a list that can't be saved pushes out no saved one, and stops no later one being saved" {
  tab = open_tab("/")
  for year in 2021..=2026 { paste_outside(tab, "{year}-01-01") }

  tab.set_storage_full(true)
  paste_outside(tab, "2027-01-01")
  expect years_kept(tab) == "2026 2025 2024 2023 2022 2021"
  expect years_kept(open_tab("/")) == "2025 2024 2023 2022 2021"
  press_beside(tab, "2023-01-01", "Forget")
  expect not is_stored(tab, "2023")

  tab.set_storage_full(false)
  paste_outside(tab, "2028-01-01")
  expect years_kept(tab) == "2027 2026 2025 2024 2022 2021"
  expect tab.count(css(".earlier .warning")) == 1 and not tab.is_visible(unsaved_notice)
  tab.reload()
  expect years_kept(tab) == "2027 2025 2024 2022 2021"
}

test "a list that's brought back stays an earlier one if it can't be saved as one's own" {
  tab = opened_with(my_books)
  paste_outside(tab, "2020-01-01")
  tab.set_storage_full(true)
  press_beside(tab, "2026-01-05 Emma", "Bring back")
  expect tab.value("Dates") == my_books

  // It's kept again, unsaved, and is still listed once.
  paste_outside(tab, "2021-01-01")
  expect years_kept(tab) == "2026 2020"
  tab.reload()
  expect earlier_lists(tab) == ["2026-01-05 Emma 3 events"]
}

test "Forget removes a list from the browser, even if the one that replaced it wasn't saved" {
  tab = opened_with(my_books)
  tab.set_storage_full(true)
  paste_outside(tab, "2020-01-01")
  expect is_stored(tab, "Emma")
  tab.press_in("Forget", "enter")
  expect not is_stored(tab, "Emma") and tab.value("Dates") == "2020-01-01"
}

test "one's own list is saved in the room that Forget makes" {
  tab = open_tab("/")
  for year in 2021..=2022 { paste_outside(tab, "{year}-01-01") }

  tab.set_storage_full(true)
  if each(true, false) { tab.type("Dates", "2023-01-01") } else { paste_outside(tab, "2023-01-01") }

  tab.set_storage_full(false)
  tab.press_in(css(".earlier li:first-child button", text: "Forget"), "enter")
  tab.reload()
  expect tab.value("Dates") == "2023-01-01"
}

test "a tab whose list wasn't saved doesn't lose the one that another tab has saved since" {
  (tab, other) = (open_tab("/"), open_tab("/"))
  tab.set_storage_full(true)
  paste_outside(tab, "2020-01-01")
  tab.set_storage_full(false)
  other.paste("Dates", my_books)
  expect tab.value("Dates") == "2020-01-01"
  paste_outside(tab, "2021-01-01")
  other.reload()
  expect years_kept(other) == "2020 2026"
}

test "a unit doesn't change the text of a list that wasn't saved" {
  (tab, other) = (open_tab("/"), open_tab("/"))
  paste_outside(tab, "2019-01-01")
  tab.set_storage_full(true)
  paste_outside(tab, "2020-01-01")
  has_other_saved = each(true, false)
  if has_other_saved {
    tab.set_storage_full(false)
    other.click("Your own dates")
    other.type("Dates", my_books)
  }

  tab.type("Count by", "day")
  expect tab.value("Dates") == "2020-01-01" and tab.value("Count by") == "day"
  expect is_stored(tab, "Emma") == has_other_saved
}
