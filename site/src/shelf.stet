// The listener's own list, and the shelf that keeps the ones that it has replaced.
import json { Json }
import ./dates/reading { Pick, first_line }
import ./dates/stretch { Stretch }
import ./dates/unit { Unit }
import ./dates/written { Order }

pub data OwnList {
  text: Text = "",
  order: Order? = none,
  pick: Pick = :all_dates,
  unit: Unit = :second,
  stretch: Stretch = Stretch {},
}

OwnList is Json

pub fn OwnList.is_blank(self) -> Bool { first_line(@text) is none }

// A field starts a new line at a bare CR too, so its lines and the reader's have to agree.
pub fn OwnList.with_plain_line_ends(self) -> OwnList {
  OwnList { ..self, text: @text.replace("\r\n", "\n").replace("\r", "\n") }
}

// A list that was kept later has a higher number. Its count is kept with it, since reading a large
// list would hold up every visit for seconds.
pub data Kept { number: Int, list: OwnList, event_count: Int }
Kept is Json { is_saved = true }

pub const most_kept = 5

pub type Place = Int where 0 <= it < most_kept

// A list stays in one place, so that keeping or forgetting it never rewrites another.
pub data Shelf { places: [Kept?; most_kept] = [none; most_kept] }

pub fn Shelf.place_of(self, text: Str) -> Place? {
  claim if result is some(place) { @places[place]?.list.text == text }
  claim (result is none) == every kept in @places { kept?.list.text != text }

  @places.find_where(kept => kept?.list.text == text)
}

// Where a list that has this text is to be kept, in place of whatever is there.
pub fn Shelf.place_for(self, text: Str) -> Place {
  // The same text is kept once.
  claim if any kept in @places { kept?.list.text == text } { @places[result]?.list.text == text }

  // Another list is only ever pushed out of a full shelf, on which it's the oldest.
  claim if @places[result] is some(lost) and lost.list.text != text {
    every other in @places { other is some(kept) and kept.number >= lost.number }
  }

  if (@place_of(text) else @places.find_where(kept => kept is none)) is some(place) { return place }
  var oldest: Place = 0
  for place in 1..most_kept {
    if (@places[place]?.number else 0) < (@places[oldest]?.number else 0) { oldest = place }
  }

  oldest
}

pub fn Shelf.put(edit self, kept: Kept) {
  claim @places[old @place_for(kept.list.text)] == kept
  claim every place in 0..most_kept {
    place == old @place_for(kept.list.text) or @places[place] == old @places[place]
  }

  place = @place_for(kept.list.text)
  @places[place] = kept
}

pub fn Shelf.remove(edit self, text: Str) {
  claim every place, kept in old @places { kept?.list.text == text or @places[place] == kept }
  claim if old @place_of(text) is some(place) { @places[place] is none }

  if @place_of(text) is some(place) { @places[place] = none }
}

pub fn Shelf.lists(self) -> List<Kept> {
  claim every place in @places {
    if place is some(kept) { result.has(kept) }
  }

  @places.filter_map(kept => kept)
}

pub fn as_newest(list: OwnList, event_count: Int, others: [Kept]) -> Kept {
  claim result.list == list and result.event_count == event_count
  claim every other in others { other.number < result.number }

  Kept { number: 1 + (others.map(other => other.number).max() else 0), list, event_count }
}

// A text that's on two shelves is listed once, as it was last kept.
pub fn newest_first(lists: [Kept]) -> List<Kept> {
  claim every kept in result { lists.has(kept) }
  claim every kept in lists {
    any shown in result {
      shown.list.text == kept.list.text and shown.number >= kept.number
    }
  }

  claim every later in 0..result.size {
    every i in 0..later {
      result[i].number >= result[later].number and result[i].list.text != result[later].list.text
    }
  }

  var listed = List<Kept>()
  in_order = lists.sorted_by(kept => -kept.number)
  for at, kept in in_order {
    invariant every shown in listed { in_order[..at].has(shown) }
    invariant every later in 0..listed.size {
      every i in 0..later {
        listed[i].number >= listed[later].number and listed[i].list.text != listed[later].list.text
      }
    }

    if not listed.any(it => it.list.text == kept.list.text) { listed.push(kept) }
  }

  listed
}
