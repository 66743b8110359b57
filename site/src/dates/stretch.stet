// The days of a list that are listened to.
import time { Date }
import ./reading { Event }

// An end that's none is no limit.
pub data Stretch { from: Date? = none, to: Date? = none }

pub fn Stretch.is_whole(self) -> Bool { @from is none and @to is none }

pub fn Stretch.is_backward(self) -> Bool { @from is some(from) and @to is some(to) and from > to }

pub fn Stretch.holds(self, event: Event) -> Bool {
  // An event is left out just if it was written with a day before From, or after To.
  claim (not result)
    == ((@from is some(from) and event.day < from) or (@to is some(to) and event.day > to))
  claim if @is_whole() { result }
  claim if @is_backward() { not result }

  (@from else event.day) <= event.day <= (@to else event.day)
}

pub fn Stretch.count(self, events: [Event]) -> Int { events.count(event => @holds(event)) }

// The earliest event's day that, as From, leaves at most so many events. This is none if the last
// day alone has more.
pub fn Stretch.latest_from(self, events: [Event], most: Size) -> Date? {
  require @count(events) > most
  claim if result is some(day) {
    any event in events { @holds(event) and event.day == day }
  }

  claim every event in events {
    if @holds(event) {
      (Stretch { ..self, from: event.day }.count(events) <= most)
        == (result is some(day) and day <= event.day)
    }
  }

  days = events.filter(event => @holds(event)).map(event => event.day).sorted()
  last_left_out = days[days.size - most - 1]
  days.first_where(day => day > last_left_out)
}
