// The listener's own list, and the shelf that keeps the ones that it has replaced.
import json { Json }
import ./dates/reading { Pick }
import ./dates/written { Order }

pub data OwnList { text: Text = "", order: Order? = none, pick: Pick = :all_dates }
OwnList is Json

// A list that was kept later has a higher number.
pub data Kept { number: Int, list: OwnList }
Kept is Json { is_saved = true }

pub const most_kept = 5

pub type Place = Int where 0 <= it < most_kept

// A list stays in one place, so that keeping or forgetting it never rewrites another.
pub data Shelf { places: [Kept?; most_kept] = [none; most_kept] }

pub fn Shelf.place_of(self, text: Str) -> Place? {
  claim if result is some(place) { @places[place]?.list.text == text }
  claim (result is none) == every kept in @places { kept?.list.text != text }

  @places.find_where(kept => kept?.list.text == text)
}

// Where a list that has this text is to be kept, in place of whatever is there.
pub fn Shelf.place_for(self, text: Str) -> Place {
  // The same text is kept once.
  claim if any kept in @places { kept?.list.text == text } { @places[result]?.list.text == text }

  // Another list is only ever pushed out of a full shelf, on which it's the oldest.
  claim if @places[result] is some(lost) and lost.list.text != text {
    every other in @places { other is some(kept) and kept.number >= lost.number }
  }

  if (@place_of(text) else @places.find_where(kept => kept is none)) is some(place) { return place }
  var oldest: Place = 0
  for place in 1..most_kept {
    if (@places[place]?.number else 0) < (@places[oldest]?.number else 0) { oldest = place }
  }

  oldest
}

pub fn Shelf.lists(self) -> List<Kept> { @places.filter_map(kept => kept) }

pub fn as_newest(list: OwnList, others: [Kept]) -> Kept {
  claim result.list == list
  claim every other in others { other.number < result.number }

  Kept { number: 1 + (others.map(other => other.number).max() else 0), list }
}

pub fn newest_first(lists: [Kept]) -> List<Kept> {
  claim is_permutation(result, lists)
  claim every i in 1..result.size { result[i - 1].number >= result[i].number }

  lists.sorted_by(kept => -kept.number)
}
