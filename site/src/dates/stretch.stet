// The days of a list that are listened to.
import time { Date }
import ./reading { Event }

// An end that's none is no limit.
pub data Stretch { from: Date? = none, to: Date? = none }

pub fn Stretch.is_whole(self) -> Bool { @from is none and @to is none }

pub fn Stretch.is_backward(self) -> Bool { @from is some(from) and @to is some(to) and from > to }

pub fn Stretch.holds(self, event: Event) -> Bool {
  // An event is left out just if it was written with a day before From, or after To.
  claim (not result)
    == ((@from is some(from) and event.day < from) or (@to is some(to) and event.day > to))
  claim if @is_whole() { result }
  claim if @is_backward() { not result }

  (@from else event.day) <= event.day <= (@to else event.day)
}

pub fn Stretch.count(self, events: [Event]) -> Int { events.count(event => @holds(event)) }

// The earliest event's day that, as From, leaves at most so many events. This is none if the last
// day alone has more.
pub fn Stretch.latest_from(self, events: [Event], most: Size) -> Date? {
  require @count(events) > most
  claim if result is some(day) {
    any event in events { @holds(event) and event.day == day }
  }

  claim every event in events {
    if @holds(event) {
      (Stretch { ..self, from: event.day }.count(events) <= most)
        == (result is some(day) and day <= event.day)
    }
  }

  days = events.filter(event => @holds(event)).map(event => event.day).sorted()
  last_left_out = days[days.size - most - 1]
  prove every event in events {
    if @holds(event) {
      (Stretch { ..self, from: event.day }.count(events) <= most) == (event.day > last_left_out)
    }
  } by {
    count_from(self, events, event)
    few_from(days, most, event.day)
  }

  days.first_where(day => day > last_left_out)
}

// Moving From up to one of the stretch's events leaves those of that day and later.
proof fn count_from(stretch: Stretch, events: [Event], first: Event) {
  claim if stretch.holds(first) {
    Stretch { ..stretch, from: first.day }.count(events)
      == events
        .filter(event => stretch.holds(event))
        .map(event => event.day)
        .count(day => day >= first.day)
  }

  if events.size > 0 { count_from(stretch, events[..events.size - 1], first) }
}

// Few enough days are left just if the one before the last `most` of them is left out.
proof fn few_from(days: [Date], most: Size, first: Date) {
  require days.size > most
  require every j in 0..days.size {
    every i in 0..j { days[i] <= days[j] }
  }

  claim (days.count(day => day >= first) <= most) == (first > days[days.size - most - 1])
}
