// The lists that the listener's own has replaced, which this browser keeps.
import json
import storage
import ../shelf { Kept, OwnList, Place, Shelf, most_kept }

const key_prefix = "earlier-list/"

fn key_of(place: Place) -> Text { "{key_prefix}{place}" }

fn load() -> Shelf {
  var found = Shelf {}
  for place in 0..most_kept {
    text = Storage.get(:local, key_of(place)) else continue
    found.places[place] = json.try_decode<Kept>(text)
  }

  found
}

// Each change loads this first, since a tab that was asleep hasn't heard what the others did.
var saved = load()

live other_tabs = storage.watch(key_prefix, on.outside_change: @saved = load())

// Those that the browser had no room for have a shelf of their own, so they push out no saved one.
var unsaved = Shelf {}

pub live lists = shelf.newest_first(@saved.lists() + @unsaved.lists())

pub fn is_saved(kept: Kept) -> Bool { @saved.lists().has(kept) }

pub fn find(text: Str) -> OwnList? {
  @saved = load()
  @lists.first_where(kept => kept.list.text == text)?.list
}

// Returns false if the list is only kept until the page is closed.
pub fn keep(list: OwnList, event_count: Int) -> Bool {
  @saved = load()
  kept = shelf.as_newest(list, event_count, @lists)
  place = @saved.place_for(list.text)
  if not Storage.set(:local, key_of(place), json.encode(kept)) {
    @unsaved.put(kept)
    return false
  }

  @saved.put(kept)
  @unsaved.remove(list.text)
  true
}

pub fn forget(text: Str) {
  @unsaved.remove(text)
  @saved = load()
  place = @saved.place_of(text) else return
  if Storage.set(:local, key_of(place), none) { @saved.remove(text) }
}

// Frees a list's room, so that it can be saved as the listener's own. A browser that won't even
// write a blank over it couldn't save it again, so then it stays here too.
pub fn take_out(text: Str) {
  @saved = load()
  if @saved.place_of(text) is some(place) {
    if not Storage.set(:local, key_of(place), "") { return }
    _ = Storage.set(:local, key_of(place), none)
  }

  @saved.remove(text)
  @unsaved.remove(text)
}
