// The ways of coming to another list, and what becomes of the one that's replaced.
import ../examples { Example }
import ../shelf { OwnList }
import ./earlier
import ./field
import ./notices
import ./own
import ./source { Replaced }

// With none, it's the listener's own list.
pub fn show(chosen: Example?) {
  if chosen != source.example { field.retire() }
  source.set_example(chosen)
}

// An example that's edited becomes the listener's own list. Its field isn't retired, so that typing
// goes on in its place and can be undone.
pub fn edit_text(typed: Str) {
  if typed != source.text {
    if source.example is none { own.set_text(typed) } else { make_own(OwnList { text: typed }) }
  }

  field.note_edit(typed)
}

pub fn replace_text(fresh: Str) { replace_list(OwnList { text: fresh }) }

pub fn bring_back(kept: Str) {
  list = earlier.find(kept) else return notices.say_no_longer_kept()
  earlier.take_out(kept)
  offer_back.stop_for(kept)
  replace_list(list)
}

pub fn forget(kept: Str) {
  earlier.forget(kept)
  offer_back.stop_for(kept)
  own.save_after_forgetting(kept)
}

pub action clear() {
  overlap if running

  field.retire()
  cleared = source.swap_in(OwnList {}).list
  if cleared.is_blank() { return }

  // Another list may have been given since, here or in another tab, so that one is kept.
  if await notices.offer_cleared() { replace_list(cleared) }
}

fn replace_list(fresh: OwnList) {
  field.retire()
  make_own(fresh)
}

// Shows a list as the listener's own, and keeps the one that it replaces.
fn make_own(fresh: OwnList) {
  replaced = swap_in_safely(fresh)
  if replaced.list.is_blank() or replaced.list == fresh.with_plain_line_ends() { return }
  keep(replaced)
}

// A save that works overwrites a hidden list too, which may be the only copy of it.
fn swap_in_safely(fresh: OwnList) -> Replaced {
  hidden = own.hidden_list() else return source.swap_in(fresh)
  replaced = source.swap_in(fresh)
  is_lost = not own.is_unsaved and hidden.text != fresh.text and earlier.find(hidden.text) is none
  if is_lost { _ = earlier.keep(hidden, source.count_events(hidden)) }
  replaced
}

fn keep(replaced: Replaced) {
  is_saved = earlier.keep(replaced.list, replaced.event_count())

  // Only the latest notice shows, since several would cover the earlier lists.
  offer_back.stop()
  offer_back(replaced.list.text, is_saved)
}

action offer_back(kept: Text, is_saved: Bool) {
  restart if running for kept

  if await notices.offer_replaced(is_saved) { bring_back(kept) }
}
