// The text that's being listened to, and the events that are read from it.
import browser
import json { Json }
import storage
import widgets/toasts
import ../dates/reading { Choices, Pick, read_text }
import ../dates/written { Order }
import ../examples { Example }

// The listener's own list is kept apart from the examples, so that trying one loses nothing.
data OwnList { text: Text = "", order: Order? = none, pick: Pick = :all_dates }
OwnList is Json

live own = storage.slot("own-list", OwnList {})

// This is none while the listener's own list is showing.
pub var example: Example? = if @own.value.text.is_blank() { :books } else { none }

var usual_order: Order = if navigator.language == "en-US" { :month_first } else { :day_first }

live showing = if @example is some(it) {
  OwnList { text: examples.text_of(it) }
} else {
  @own.value
}

// A field starts a new line at a bare CR too, so its lines and the reader's have to agree.
pub live text = @showing.text.replace("\r\n", "\n").replace("\r", "\n")
pub live pick = @showing.pick

pub live found =
  read_text(@text, Choices { order: @showing.order, usual_order: @usual_order, pick: @pick })

pub fn show(chosen: Example?) { @example = chosen }

// An example that's edited becomes the listener's own list.
pub fn edit_text(typed: Str) {
  // The browser reports an edit for Ctrl+Z, even if what it would undo was in another list.
  if typed == @text { return }

  if @example is none {
    @own.set(OwnList { ..@own.value, text: typed })
  } else {
    replace_text(typed)
  }
}

pub action replace_text(fresh: Text) {
  overlap if running

  earlier = swap_in(OwnList { text: fresh })
  if earlier.text == fresh or not await is_wanted_back(earlier) { return }

  // The fresh list may have been worked on since, here or in another tab, so that's offered too.
  latest = swap_in(earlier)
  if latest.text != fresh and await is_wanted_back(latest) { _ = swap_in(latest) }
}

// Shows a list as the listener's own, and returns the one that it displaces.
fn swap_in(list: OwnList) -> OwnList {
  displaced = copy @own.value
  @own.set(list)
  @example = none
  displaced
}

fn is_wanted_back(list: OwnList) -> Bool {
  if list.text.is_blank() { return false }
  await toasts.show_with_button("Your earlier dates are gone.", "Undo", duration: 20s)
}

pub fn set_order(order: Order) { @own.change(list => list.order = order) }

pub fn set_pick(chosen: Pick) { @own.change(list => list.pick = chosen) }

// This leaves room for a long row of a spreadsheet beside each of the most events.
const largest_file = 4_000_000

pub action open_file(file: File) {
  restart if running

  if Files.size(file) > largest_file {
    toasts.show("{Files.name(file)} is too large. The most is 4 MB.", kind: :error)
  } else if await Files.read_text(file) is some(contents) {
    replace_text(contents)
  } else {
    toasts.show("{Files.name(file)} isn't a text file in UTF-8.", kind: :error)
  }
}
