// The text that's being listened to, and the events that are read from it.
import browser
import time { Date }
import widgets/toasts
import ../dates/counting
import ../dates/reading { Choices, Pick, Reading, read_text }
import ../dates/stretch { Stretch }
import ../dates/unit { Unit }
import ../dates/written { Order }
import ../examples { Example }
import ../shelf { OwnList }
import ./earlier
import ./own

// This is none while the listener's own list is showing.
pub var example: Example? = if own.list.text.is_blank() { :books } else { none }

// These last until an example is picked, and aren't saved.
var example_unit = Unit.second
var example_stretch = Stretch {}

var usual_order: Order = if navigator.language == "en-US" { :month_first } else { :day_first }

pub live text = if @example is some(it) { examples.text_of(it) } else { own.list.text }
pub live unit = if @example is none { own.list.unit } else { @example_unit }
pub live stretch = if @example is none { own.list.stretch } else { @example_stretch }

// An example's dates leave neither of these to choose.
pub live pick = if @example is none { own.list.pick } else { Pick.all_dates }
live order = if @example is none { own.list.order } else { none }

// A large list takes seconds to read, so this follows only the choices that reading needs.
pub live found = read_text(@text, choices(@order, @pick))
pub live count_in_stretch = @stretch.count(@found.events)
pub live counted = counting.count(@found.events, @stretch, @unit)

fn choices(chosen_order: Order?, chosen_pick: Pick) -> Choices {
  Choices { order: chosen_order, usual_order: @usual_order, pick: chosen_pick }
}

fn count_events(list: OwnList) -> Int {
  read_text(list.text, choices(list.order, list.pick)).events.size
}

// The browser's undo replays a field's edits on whatever text the field has by then. So one that
// has been edited gives way to a new field, with the next number, when another list is shown.
pub var field_number = 0

// The text that this field's latest edit left.
var edited: Text? = none

fn retire_field() {
  if @edited is not none { @field_number += 1 }
  @edited = none
}

// Another tab can change the text too.
task follow_text {
  restart on @text

  if @edited != @text { retire_field() }
}

pub fn show(chosen: Example?) {
  if chosen != @example { retire_field() }
  @example = chosen
  (@example_unit, @example_stretch) = (:second, Stretch {})
}

// An example that's edited becomes the listener's own list, and stays in its field.
pub fn edit_text(typed: Str) {
  @edited = none
  if typed != @text {
    if @example is none { own.set_text(typed) } else { replace_text(typed) }
  }

  @edited = typed
}

pub fn replace_text(fresh: Str) { replace_list(OwnList { text: fresh }) }

// Shows a list as the listener's own, and keeps the one that it replaces.
fn replace_list(fresh: OwnList) {
  hidden = own.hidden_list()
  (shown, shown_count) = (if @example is none { some(own.list) } else { none }, @found.events.size)
  replaced = swap_in(fresh)

  // A save that works has replaced the hidden list too, which may be the only copy of it.
  if hidden is some(list) and not own.is_unsaved {
    if list.text != fresh.text and earlier.find(list.text) is none {
      _ = earlier.keep(list, count_events(list))
    }
  }

  if replaced.is_blank() or replaced == fresh.with_plain_line_ends() { return }
  event_count = if replaced == shown { shown_count } else { count_events(replaced) }
  is_saved = earlier.keep(replaced, event_count)

  // Only the latest notice shows, since several would cover the earlier lists.
  offer_back.stop()
  offer_back(replaced.text, is_saved)
}

action offer_back(kept: Text, is_saved: Bool) {
  restart if running for kept

  (notice, kind): (Str, toasts.Kind) = if is_saved {
    ("Your list was kept in Earlier lists.", :info)
  } else {
    (
      "Your list couldn't be saved, for lack of room. It's kept until this page is closed.",
      :warning,
    )
  }

  if await toasts.show_with_button(notice, "Undo", kind: kind, duration: 20s) { bring_back(kept) }
}

pub fn bring_back(kept: Str) {
  list = earlier.find(kept) else return toasts.show("That list is no longer kept.", kind: :warning)
  earlier.take_out(kept)
  offer_back.stop_for(kept)
  replace_list(list)
}

pub fn forget(kept: Str) {
  earlier.forget(kept)
  offer_back.stop_for(kept)
  own.save_after_forgetting(kept)
}

pub action clear() {
  overlap if running

  cleared = swap_in(OwnList {})
  if cleared.is_blank() { return }

  // Another list may have been given since, here or in another tab, so that one is kept.
  if await toasts.show_with_button("Your earlier dates are gone.", "Undo", duration: 20s) {
    replace_list(cleared)
  }
}

// Shows a list as the listener's own, and returns the one that it displaces.
fn swap_in(list: OwnList) -> OwnList {
  retire_field()
  displaced = own.swap(list)
  @example = none
  displaced
}

pub fn set_order(chosen: Order) { own.change(list => list.order = chosen) }

pub fn set_pick(chosen: Pick) { own.change(list => list.pick = chosen) }

pub fn set_unit(chosen: Unit) {
  if @example is none { own.change(list => list.unit = chosen) } else { @example_unit = chosen }
}

pub fn set_from(day: Date?) { change_stretch(it => it.from = day) }

pub fn set_to(day: Date?) { change_stretch(it => it.to = day) }

pub fn show_whole() { change_stretch(it => it = Stretch {}) }

fn change_stretch(change: pure fn(edit Stretch)) {
  if @example is none {
    own.change(list => change(edit list.stretch))
  } else {
    change(edit @example_stretch)
  }
}

// This leaves room for a long row of a spreadsheet beside each of the most events.
const most_bytes = 4_000_000

// Joins the files into one list, or else changes nothing.
pub action open_files(files: List<File>) {
  restart if running

  if files.is_empty() { return }
  if files.sum(file => Files.size(file)) > most_bytes {
    fault = if files is [file] {
      "{Files.name(file)} is too large"
    } else {
      "These {files.size} files are too large together"
    }

    return toasts.show("{fault}. The most is 4 MB.", kind: :error)
  }

  var joined = ""
  for file in files {
    contents = await Files.read_text(file)
      else return toasts.show("{Files.name(file)} isn't a text file in UTF-8.", kind: :error)

    is_at_line_start = joined.bytes is [] | [.., '\n' | '\r']
    if not is_at_line_start { joined.add("\n") }

    joined.add(contents)
  }

  replace_text(joined)
}
