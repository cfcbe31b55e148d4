// The things that a commission can look for in a list of events. The judge asks whether each is
// there, and the evidence marks the one that's found.
import ./calendar { ticks_per_week, year_of, years_watched }
import ./record { Event }
import ./terms

pub const double_within = 26 * ticks_per_week
pub const lingering_percent = 40

pub fn crossings(events: [Event]) -> List<Event> { events.filter(event => event.is_crossing()) }

fn dawns_in(events: [Event], year: Int) -> Int {
  events.count(event => event.is_sunrise() and year_of(event.at) == year)
}

pub fn dawns_by_year(events: [Event]) -> List<Int> {
  List.filled_by(years_watched, i => dawns_in(events, i + 1))
}

pub fn first_noon(events: [Event]) -> Event? {
  events.first_where(event => event.sight is :noon_begins | :noon_ends)
}

pub fn first_eastern_dawn(events: [Event]) -> Event? {
  events.first_where(event => event.sight == :sunrise(:east))
}

// Whether the sun rises, and then sets on the same horizon.
pub fn is_undone_sunrise(first: Event, second: Event) -> Bool {
  first.sight is :sunrise(side) and second.sight == :sunset(side)
}

// Whether the sun rises, sets and rises on one horizon. It doesn't matter how long that takes.
pub fn rises_twice(first: Event, second: Event, third: Event) -> Bool {
  :sunrise(side) = first.sight else return false
  second.sight == :sunset(side) and third.sight == :sunrise(side)
}

// The same for a sun that sets, rises and sets.
pub fn sets_twice(first: Event, second: Event, third: Event) -> Bool {
  :sunset(side) = first.sight else return false
  second.sight == :sunrise(side) and third.sight == :sunset(side)
}

pub fn is_double_sunrise(crossings: [Event], at: Size) -> Bool {
  at + 2 < crossings.size
    and rises_twice(crossings[at], crossings[at + 1], crossings[at + 2])
    and crossings[at + 2].at - crossings[at].at <= double_within
}

pub fn is_double_sunset(crossings: [Event], at: Size) -> Bool {
  at + 2 < crossings.size
    and sets_twice(crossings[at], crossings[at + 1], crossings[at + 2])
    and crossings[at + 2].at - crossings[at].at <= double_within
}

// This and `first_encore` return the position of the crossing with which it begins.
pub fn first_double_sunrise(crossings: [Event]) -> Size? {
  claim if result is some(at) {
    at + 3 <= crossings.size and terms.double_sunrise(crossings[at..at + 3])
  }

  for at in 0..crossings.size {
    if is_double_sunrise(crossings, at) { return at }
  }

  none
}

pub fn first_encore(crossings: [Event]) -> Size? {
  claim if result is some(at) {
    at + 6 <= crossings.size and terms.encore(crossings[at..at + 6])
  }

  for at in 0..crossings.size - 3 {
    if is_double_sunrise(crossings, at) and is_double_sunset(crossings, at + 3) { return at }
  }

  none
}

// The positions in the list of the events with which something begins and ends.
pub data Span { first: Size, last: Size }

pub fn Span.length(self, events: [Event]) -> Int { events[@last].at - events[@first].at }

pub fn Span.holds(self, other: Span) -> Bool { @first < other.first and other.last < @last }

pub type Period = day | noon

fn Period.begins_with(self, event: Event) -> Bool {
  if self == :day { event.is_sunrise() } else { event.sight == :noon_begins }
}

fn Period.ends_with(self, event: Event) -> Bool {
  if self == :day { event.is_sunset() } else { event.sight == :noon_ends }
}

// Each whole day or noon. One that was cut short by the start or the end of the watch is left out.
pub fn spans(events: [Event], period: Period) -> List<Span> {
  claim every span in result { is_whole(events, period, span) }

  // None is overlooked, and none is listed twice.
  claim every last in 0..events.size {
    every first in 0..last {
      if terms_call_it(period, events, first, last) { result.has(Span { first, last }) }
    }
  }

  claim every later in 0..result.size {
    every earlier in 0..later { result[earlier].last < result[later].first }
  }

  var found = List<Span>(), began: Size? = none
  for at, event in events {
    invariant if began is some(first) { is_under_way(events, period, first, at) }
    invariant every first in 0..at {
      if is_under_way(events, period, first, at) { began == first }
    }

    if period.begins_with(event) {
      began = at
    } else if period.ends_with(event) {
      if began is some(first) { found.push(Span { first, last: at }) }
      began = none
    }
  }

  found
}

// A whole noon, and the whole day that it's in.
pub data Noon { span: Span, day: Span }

pub fn Noon.marks(self, events: [Event]) -> List<Event> {
  [events[@day.first], events[@span.first], events[@span.last], events[@day.last]]
}

pub fn first_lingering_noon(events: [Event]) -> Noon? {
  claim (result is not none) == terms.lingering_noon(events)
  claim if result is some(noon) { terms.lingering_noon(noon.marks(events)) }

  (days, noons) = (spans(events, :day), spans(events, :noon))
  prove days.any(day => noons.any(span => lingers(events, span, day)))
    == terms.lingering_noon(events)
  for day in days {
    if noons.first_where(span => lingers(events, span, day)) is some(span) {
      return Noon { span, day }
    }
  }

  none
}

fn lingers(events: [Event], noon: Span, day: Span) -> Bool {
  day.holds(noon) and 100 * noon.length(events) >= lingering_percent * day.length(events)
}

pub fn noons_in(day: Span, noons: [Span]) -> Size { noons.count(noon => day.holds(noon)) }

pub fn first_day_of_three_noons(events: [Event]) -> Span? {
  claim (result is not none) == terms.three_noons(events)
  claim if result is some(day) {
    terms.is_day(events, day.first, day.last) and noons_in(day, spans(events, :noon)) >= 3
  }

  (days, noons) = (spans(events, :day), spans(events, :noon))
  prove every day in days {
    (noons_in(day, noons) >= 3) == terms.has_three_noons(events, day.first, day.last)
  } by {
    counts_to_three(day, noons)
  }

  days.first_where(day => noons_in(day, noons) >= 3)
}

proof fn counts_to_three(day: Span, noons: [Span]) {
  spec count = noons_in(day, noons)
  claim (count >= 1) == any i in 0..noons.size { day.holds(noons[i]) }
  claim (count >= 2) == any j in 0..noons.size {
    any i in 0..j { day.holds(noons[i]) and day.holds(noons[j]) }
  }

  claim (count >= 3) == any k in 0..noons.size {
    any j in 0..k {
      any i in 0..j {
        day.holds(noons[i]) and day.holds(noons[j]) and day.holds(noons[k])
      }
    }
  }

  if noons.size > 0 { counts_to_three(day, noons[..noons.size - 1]) }
}

spec fn is_under_way(events: [Event], period: Period, first: Int, until: Int) -> Bool {
  0 <= first < until <= events.size
    and period.begins_with(events[first])
    and every i in first + 1..until {
      not period.begins_with(events[i]) and not period.ends_with(events[i])
    }
}

spec fn is_whole(events: [Event], period: Period, span: Span) -> Bool {
  span.last < events.size
    and is_under_way(events, period, span.first, span.last)
    and period.ends_with(events[span.last])
}

spec fn terms_call_it(period: Period, events: [Event], first: Int, last: Int) -> Bool {
  if period == :day {
    terms.is_day(events, first, last)
  } else {
    terms.is_noon(events, first, last)
  }
}
