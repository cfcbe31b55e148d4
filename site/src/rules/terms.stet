// The terms in each commission's letter, stated apart from the judge's code so that it can be
// proved against them. None of this runs.
import ./calendar { ticks_per_week, year_of }
import ./record { Event, Side, Sight }

pub spec fn double_sunrise(events: [Event]) -> Bool {
  crossings = events.filter(event => event.is_crossing())
  any i in 0..crossings.size - 2 {
    crossings[i + 2].at - crossings[i].at <= 26 * ticks_per_week and any side: Side {
      crossings[i].sight == :sunrise(side)
        and crossings[i + 1].sight == :sunset(side)
        and crossings[i + 2].sight == :sunrise(side)
    }
  }
}

pub spec fn two_dawns(events: [Event]) -> Bool {
  every year in 1..=3 {
    events.count(event => event.is_sunrise() and year_of(event.at) == year) == 2
  }
}

pub spec fn lingering_noon(events: [Event]) -> Bool {
  any dusk in 0..events.size {
    any dawn in 0..dusk {
      is_day(events, dawn, dusk) and any last in dawn..dusk {
        any first in dawn..last {
          is_noon(events, first, last)
            and 5 * (events[last].at - events[first].at) >= 2 * (events[dusk].at - events[dawn].at)
        }
      }
    }
  }
}

pub spec fn western_dawn(events: [Event]) -> Bool {
  rises_every_year(events) and every event in events {
    if event.sight is :sunrise(side) { side == :west }
  }
}

pub spec fn shy_sun(events: [Event]) -> Bool {
  rises_every_year(events)
    and every event in events { event.sight != :noon_begins and event.sight != :noon_ends }
}

pub spec fn endless_day(events: [Event]) -> Bool {
  any dawn in 0..events.size {
    events[dawn].is_sunrise()
      and events[dawn].at <= 52 * ticks_per_week
      and every i in dawn + 1..events.size { not events[i].is_crossing() }
  }
}

pub spec fn three_noons(events: [Event]) -> Bool {
  any dusk in 0..events.size {
    any dawn in 0..dusk {
      is_day(events, dawn, dusk) and has_three_noons(events, dawn, dusk)
    }
  }
}

pub spec fn has_three_noons(events: [Event], dawn: Int, dusk: Int) -> Bool {
  any third in dawn + 1..dusk {
    any second in dawn + 1..third {
      any first in dawn + 1..second {
        comes_and_goes(events, first, dusk)
          and comes_and_goes(events, second, dusk)
          and comes_and_goes(events, third, dusk)
      }
    }
  }
}

// Whether a noon begins with this event, and is over before dusk.
spec fn comes_and_goes(events: [Event], first: Int, dusk: Int) -> Bool {
  any last in first..dusk { is_noon(events, first, last) }
}

pub spec fn encore(events: [Event]) -> Bool {
  crossings = events.filter(event => event.is_crossing())
  any i in 0..crossings.size - 5 {
    any morning: Side { is_double(crossings, i, :sunrise(morning), :sunset(morning)) }
      and any evening: Side {
        is_double(crossings, i + 3, :sunset(evening), :sunrise(evening))
      }
  }
}

// Whether something is done, undone and done again, all within 26 weeks.
spec fn is_double(crossings: [Event], i: Int, done: Sight, undone: Sight) -> Bool {
  0 <= i < crossings.size - 2
    and crossings[i].sight == done
    and crossings[i + 1].sight == undone
    and crossings[i + 2].sight == done
    and crossings[i + 2].at - crossings[i].at <= 26 * ticks_per_week
}

spec fn rises_every_year(events: [Event]) -> Bool {
  every year in 1..=3 {
    any event in events { event.is_sunrise() and year_of(event.at) == year }
  }
}

pub spec fn is_day(events: [Event], dawn: Int, dusk: Int) -> Bool {
  0 <= dawn < dusk < events.size
    and events[dawn].is_sunrise()
    and events[dusk].is_sunset()
    and every i in dawn + 1..dusk { not events[i].is_crossing() }
}

pub spec fn is_noon(events: [Event], first: Int, last: Int) -> Bool {
  0 <= first < last < events.size
    and events[first].sight == :noon_begins
    and events[last].sight == :noon_ends
    and every i in first + 1..last { events[i].sight is not :noon_begins | :noon_ends }
}
