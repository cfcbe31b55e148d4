// The terms of the three main commissions, stated apart from the judge's code so that it can be
// proved against them. None of this runs.
import ./calendar { ticks_per_week, year_of }
import ./record { Event, Side }

pub spec fn double_sunrise(events: [Event]) -> Bool {
  crossings = events.filter(event => event.is_crossing())
  any i in 0..crossings.size - 2 {
    crossings[i + 2].at - crossings[i].at <= 26 * ticks_per_week and any side: Side {
      crossings[i].sight == :sunrise(side)
        and crossings[i + 1].sight == :sunset(side)
        and crossings[i + 2].sight == :sunrise(side)
    }
  }
}

pub spec fn two_dawns(events: [Event]) -> Bool {
  every year in 1..=3 {
    events.count(event => event.is_sunrise() and year_of(event.at) == year) == 2
  }
}

pub spec fn lingering_noon(events: [Event]) -> Bool {
  any dusk in 0..events.size {
    any dawn in 0..dusk {
      is_day(events, dawn, dusk) and any last in dawn..dusk {
        any first in dawn..last {
          is_noon(events, first, last)
            and 5 * (events[last].at - events[first].at) >= 2 * (events[dusk].at - events[dawn].at)
        }
      }
    }
  }
}

spec fn is_day(events: [Event], dawn: Int, dusk: Int) -> Bool {
  0 <= dawn < dusk < events.size
    and events[dawn].is_sunrise()
    and events[dusk].is_sunset()
    and every i in dawn + 1..dusk { not events[i].is_crossing() }
}

spec fn is_noon(events: [Event], first: Int, last: Int) -> Bool {
  0 <= first < last < events.size
    and events[first].sight == :noon_begins
    and events[last].sight == :noon_ends
    and every i in first + 1..last { events[i].sight != :noon_ends }
}
