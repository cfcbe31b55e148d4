// Helpers for writing a list of events by hand. Times are in weeks.
import ./calendar { nearest_tick }
import ./record { Event, Side, Sight }

pub fn saw(week: F64, sight: Sight) -> Event { Event { at: nearest_tick(week / 52.0), sight } }

pub fn rise(week: F64, side: Side = :east) -> Event { saw(week, :sunrise(side)) }
pub fn set(week: F64, side: Side = :west) -> Event { saw(week, :sunset(side)) }

pub fn noon(from: F64, to: F64) -> List<Event> { [saw(from, :noon_begins), saw(to, :noon_ends)] }

// A day of one week that starts at each of these times.
pub fn short_days(dawns: [F64], side: Side = :east) -> List<Event> {
  dawns.flat_map(week => [rise(week, side), set(week + 1.0)])
}
