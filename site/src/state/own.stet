// The listener's own list, which this browser keeps. It's apart from the examples, so that trying
// one loses nothing.
import browser
import json
import storage
import ../shelf { OwnList }

const storage_key = "own-list"

live slot = storage.slot(storage_key, OwnList {})

pub live list = @slot.value.with_plain_line_ends()
pub live is_unsaved = @slot.has_failed

pub fn set_text(text: Str) { @slot.set(OwnList { ..@slot.value, text }) }

pub fn change(make_change: pure fn(edit OwnList)) { @slot.change(make_change) }

// Returns the list that it takes the place of, which another tab may have saved unheard.
pub fn swap(fresh: OwnList) -> OwnList {
  @slot.read_again()
  replaced = copy @list
  @slot.set(fresh)
  replaced
}

// While the list can't be saved, the browser still holds an older one in its place, or another
// tab's.
pub fn hidden_list() -> OwnList? {
  if not @is_unsaved { return none }
  stored = try json.try_decode<OwnList>(try Storage.get(:local, storage_key))
  hidden = stored.with_plain_line_ends()
  if hidden.is_blank() { none } else { hidden }
}

// If the list couldn't be saved, the forgotten one may still be in its place, and there may now be
// room. Unlike `set`, `change` spares whatever another tab has saved.
pub fn save_after_forgetting(forgotten: Str) {
  if hidden_list()?.text == forgotten {
    _ = Storage.set(:local, storage_key, none)
    @slot.set(copy @slot.value)
  } else if @is_unsaved {
    @slot.change(_ => {})
  }
}
