// The text that's being listened to, and the events that are read from it.
import browser
import json
import storage
import time { Date }
import widgets/toasts
import ../dates/counting
import ../dates/reading { Choices, Pick, Reading, first_line, read_text }
import ../dates/stretch { Stretch }
import ../dates/unit { Unit }
import ../dates/written { Order }
import ../examples { Example }
import ../shelf { OwnList }
import ./earlier

const own_key = "own-list"

// The listener's own list is kept apart from the examples, so that trying one loses nothing.
live own = storage.slot(own_key, OwnList {})

// This is none while the listener's own list is showing.
pub var example: Example? = if @own.value.text.is_blank() { :books } else { none }

// What has been chosen for the example since it was picked. This has no text, and isn't saved.
var example_choices = OwnList {}

var usual_order: Order = if navigator.language == "en-US" { :month_first } else { :day_first }

// A field starts a new line at a bare CR too, so its lines and the reader's have to agree.
fn with_plain_line_ends(list: OwnList) -> OwnList {
  OwnList { ..list, text: list.text.replace("\r\n", "\n").replace("\r", "\n") }
}

live showing = if @example is some(it) {
  OwnList { ..@example_choices, text: examples.text_of(it) }
} else {
  with_plain_line_ends(@own.value)
}

pub live text = @showing.text
pub live pick = @showing.pick
pub live unit = @showing.unit
pub live stretch = @showing.stretch
live order = @showing.order

// A large list takes seconds to read, so this follows only the choices that reading needs.
pub live found = read(OwnList { text: @text, order: @order, pick: @pick })
pub live count_in_stretch = @stretch.count(@found.events)
pub live counted = counting.count(@found.events, @stretch, @unit)

fn read(list: OwnList) -> Reading {
  read_text(list.text, Choices { order: list.order, usual_order: @usual_order, pick: list.pick })
}

// The browser's undo replays a field's edits on whatever text the field has by then. So one that
// has been edited gives way to a new field, with the next number, when another list is shown.
pub var field_number = 0

// The text that this field's latest edit left.
var edited: Text? = none

fn retire_field() {
  if @edited is not none { @field_number += 1 }
  @edited = none
}

// Another tab can change the text too.
task follow_text {
  restart on @text

  if @edited != @text { retire_field() }
}

pub fn show(chosen: Example?) {
  if chosen != @example { retire_field() }
  @example = chosen
  @example_choices = OwnList {}
}

// An example that's edited becomes the listener's own list, and stays in its field.
pub fn edit_text(typed: Str) {
  @edited = none
  if typed != @text {
    if @example is none {
      @own.set(OwnList { ..@own.value, text: typed })
    } else {
      replace_text(typed)
    }
  }

  @edited = typed
}

pub fn replace_text(fresh: Str) { replace_list(OwnList { text: fresh }) }

// Shows a list as the listener's own, and keeps the one that it replaces.
fn replace_list(fresh: OwnList) {
  hidden = hidden_list()
  (shown, shown_count) = (copy @showing, @found.events.size)
  replaced = swap_in(fresh)

  // A save that works has replaced the hidden list too, which may be the only copy of it.
  if hidden is some(list) and not @own.has_failed {
    if list.text != fresh.text and earlier.find(list.text) is none {
      _ = earlier.keep(list, read(list).events.size)
    }
  }

  if is_blank(replaced) or replaced == with_plain_line_ends(fresh) { return }
  event_count = if replaced == shown { shown_count } else { read(replaced).events.size }
  is_saved = earlier.keep(replaced, event_count)

  // Only the latest notice shows, since several would cover the earlier lists.
  offer_back.stop()
  offer_back(replaced.text, is_saved)
}

action offer_back(kept: Text, is_saved: Bool) {
  restart if running for kept

  (notice, kind): (Str, toasts.Kind) = if is_saved {
    ("Your list was kept in Earlier lists.", :info)
  } else {
    (
      "Your list couldn't be saved, for lack of room. It's kept until this page is closed.",
      :warning,
    )
  }

  if await toasts.show_with_button(notice, "Undo", kind: kind, duration: 20s) { bring_back(kept) }
}

pub fn bring_back(kept: Str) {
  list = earlier.find(kept) else return toasts.show("That list is no longer kept.", kind: :warning)
  earlier.take_out(kept)
  offer_back.stop_for(kept)
  replace_list(list)
}

pub fn forget(kept: Str) {
  earlier.forget(kept)
  offer_back.stop_for(kept)

  // If the listener's own list couldn't be saved, the forgotten one may still be in its place, and
  // there may now be room. Unlike `set`, `change` spares whatever another tab has saved.
  if hidden_list()?.text == kept {
    _ = Storage.set(:local, own_key, none)
    @own.set(copy @own.value)
  } else if @own.has_failed {
    @own.change(_ => {})
  }
}

// While the listener's own list can't be saved, the browser still holds an older one in its place,
// or another tab's.
fn hidden_list() -> OwnList? {
  if not @own.has_failed { return none }
  list = with_plain_line_ends(try json.try_decode<OwnList>(try Storage.get(:local, own_key)))
  if is_blank(list) { none } else { list }
}

pub action clear() {
  overlap if running

  cleared = swap_in(OwnList {})
  if is_blank(cleared) { return }

  // Another list may have been given since, here or in another tab, so that one is kept.
  if await toasts.show_with_button("Your earlier dates are gone.", "Undo", duration: 20s) {
    replace_list(cleared)
  }
}

// Shows a list as the listener's own, and returns the one that it displaces.
fn swap_in(list: OwnList) -> OwnList {
  retire_field()
  @own.read_again()
  displaced = with_plain_line_ends(@own.value)
  @own.set(list)
  @example = none
  displaced
}

fn is_blank(list: OwnList) -> Bool { first_line(list.text) is none }

pub fn set_order(chosen: Order) { @own.change(list => list.order = chosen) }

pub fn set_pick(chosen: Pick) { @own.change(list => list.pick = chosen) }

pub fn set_unit(chosen: Unit) { change_showing(list => list.unit = chosen) }

pub fn set_from(day: Date?) { change_showing(list => list.stretch.from = day) }

pub fn set_to(day: Date?) { change_showing(list => list.stretch.to = day) }

pub fn show_whole() { change_showing(list => list.stretch = Stretch {}) }

fn change_showing(change: pure fn(edit OwnList)) {
  if @example is none { @own.change(change) } else { change(edit @example_choices) }
}

// This leaves room for a long row of a spreadsheet beside each of the most events.
const most_bytes = 4_000_000

// Joins the files into one list, or else changes nothing.
pub action open_files(files: List<File>) {
  restart if running

  if files.is_empty() { return }
  if files.sum(file => Files.size(file)) > most_bytes {
    fault = if files is [file] {
      "{Files.name(file)} is too large"
    } else {
      "These {files.size} files are too large together"
    }

    return toasts.show("{fault}. The most is 4 MB.", kind: :error)
  }

  var joined = ""
  for file in files {
    contents = await Files.read_text(file)
      else return toasts.show("{Files.name(file)} isn't a text file in UTF-8.", kind: :error)

    is_at_line_start = joined.bytes is [] | [.., '\n' | '\r']
    if not is_at_line_start { joined.add("\n") }

    joined.add(contents)
  }

  replace_text(joined)
}
