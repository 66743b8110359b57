// The list that's showing, what's chosen for it, and the events that are read from it. To show
// another, go through switching.stet.
import browser
import time { Date }
import ../dates/counting
import ../dates/reading { Choices, Pick, Reading, read_text }
import ../dates/stretch { Stretch }
import ../dates/unit { Unit }
import ../dates/written { Order }
import ../examples { Example }
import ../shelf { OwnList }
import ./own

// This is none while the listener's own list is showing.
pub var example: Example? = if own.list.text.is_blank() { :books } else { none }

// These last until an example is picked, and aren't saved.
var example_unit = Unit.second
var example_stretch = Stretch {}

var usual_order: Order = if navigator.language == "en-US" { :month_first } else { :day_first }

pub live text = if @example is some(it) { examples.text_of(it) } else { own.list.text }
pub live unit = if @example is none { own.list.unit } else { @example_unit }
pub live stretch = if @example is none { own.list.stretch } else { @example_stretch }

// An example's dates leave neither of these to choose.
pub live pick = if @example is none { own.list.pick } else { Pick.all_dates }
live order = if @example is none { own.list.order } else { none }

// A large list takes seconds to read, so this follows only the choices that reading needs.
pub live found = read_text(@text, choices(@order, @pick))
pub live count_in_stretch = @stretch.count(@found.events)
pub live counted = counting.count(@found.events, @stretch, @unit)

fn choices(chosen_order: Order?, chosen_pick: Pick) -> Choices {
  Choices { order: chosen_order, usual_order: @usual_order, pick: chosen_pick }
}

pub fn count_events(list: OwnList) -> Int {
  read_text(list.text, choices(list.order, list.pick)).events.size
}

pub fn set_example(chosen: Example?) {
  @example = chosen
  (@example_unit, @example_stretch) = (:second, Stretch {})
}

// A list that was the listener's own. If it was showing, it needn't be read again for its count.
pub type Replaced { pub readonly list: OwnList, shown_count: Int? }

pub fn Replaced.event_count(self) -> Int { @shown_count else count_events(@list) }

// Shows a list as the listener's own.
pub fn swap_in(fresh: OwnList) -> Replaced {
  (shown, shown_count) = (copy own.list, @found.events.size)
  list = own.swap(fresh)
  was_showing = @example is none and list == shown
  @example = none
  Replaced { list, shown_count: if was_showing { shown_count } else { none } }
}

pub fn set_order(chosen: Order) { own.change(list => list.order = chosen) }

pub fn set_pick(chosen: Pick) { own.change(list => list.pick = chosen) }

pub fn set_unit(chosen: Unit) {
  if @example is none { own.change(list => list.unit = chosen) } else { @example_unit = chosen }
}

pub fn set_from(day: Date?) { change_stretch(it => it.from = day) }

pub fn set_to(day: Date?) { change_stretch(it => it.to = day) }

pub fn show_whole() { change_stretch(it => it = Stretch {}) }

fn change_stretch(change: pure fn(edit Stretch)) {
  if @example is none {
    own.change(list => change(edit list.stretch))
  } else {
    change(edit @example_stretch)
  }
}
