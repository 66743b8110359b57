// The lists that the listener's own has replaced, which this browser keeps.
import json
import storage
import ../shelf { Kept, OwnList, Place, Shelf, most_kept }

const key_prefix = "earlier-list/"

fn key_of(place: Place) -> Text { "{key_prefix}{place}" }

fn load() -> Shelf {
  var found = Shelf {}
  for place in 0..most_kept {
    text = Storage.get(:local, key_of(place)) else continue
    found.places[place] = json.try_decode<Kept>(text)
  }

  found
}

// Each change loads this first, since a tab that was asleep hasn't heard what the others did.
var saved = load()

live other_tabs = storage.watch(key_prefix, on.outside_change: @saved = load())

pub live lists = shelf.newest_first(@saved.lists())

pub fn find(text: Str) -> OwnList? {
  @saved = load()
  @lists.first_where(kept => kept.list.text == text)?.list
}

pub fn keep(list: OwnList) {
  @saved = load()
  kept = shelf.as_newest(list, @lists)
  place = @saved.place_for(list.text)
  if Storage.set(:local, key_of(place), json.encode(kept)) { @saved.places[place] = kept }
}

pub fn forget(text: Str) {
  @saved = load()
  place = @saved.place_of(text) else return
  if Storage.set(:local, key_of(place), none) { @saved.places[place] = none }
}
