// The days of a list that are listened to.
import time { Date }
import ./reading { Event }

// An end that's none is no limit.
pub data Stretch { from: Date? = none, to: Date? = none }

pub fn Stretch.is_whole(self) -> Bool { @from is none and @to is none }

pub fn Stretch.is_backward(self) -> Bool { @from is some(from) and @to is some(to) and from > to }

pub fn Stretch.holds(self, event: Event) -> Bool {
  // An event is left out just if it was written with a day before From, or after To.
  claim (not result)
    == ((@from is some(from) and event.day < from) or (@to is some(to) and event.day > to))
  claim if @is_whole() { result }
  claim if @is_backward() { not result }

  (@from else event.day) <= event.day <= (@to else event.day)
}

pub fn Stretch.count(self, events: [Event]) -> Int { events.count(event => @holds(event)) }
