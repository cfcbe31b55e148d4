// Helpers for writing a list of events by hand. Times are in weeks.
import ./calendar { last_tick, nearest_tick, ticks_per_week }
import ./record { Event, Record, Side, Sight, Zone }

pub fn saw(week: F64, sight: Sight) -> Event { Event { at: nearest_tick(week / 52.0), sight } }

pub fn rise(week: F64, side: Side = :east) -> Event { saw(week, :sunrise(side)) }
pub fn set(week: F64, side: Side = :west) -> Event { saw(week, :sunset(side)) }

pub fn noon(from: F64, to: F64) -> List<Event> { [saw(from, :noon_begins), saw(to, :noon_ends)] }

// A day of one week that starts at each of these times.
pub fn short_days(dawns: [F64], side: Side = :east) -> List<Event> {
  dawns.flat_map(week => [rise(week, side), set(week + 1.0)])
}

// A day with a quick double sunrise, and then two sunsets that are `gap` weeks apart.
pub fn encore(dawn: F64, gap: F64) -> List<Event> {
  dusk = dawn + 5.0
  [
    rise(dawn),
    set(dawn + 1.0, :east),
    rise(dawn + 2.0),
    set(dusk),
    rise(dusk + 1.0, :west),
    set(dusk + gap),
  ]
}

pub data Move { toward: Side, weeks_later: Int where 1 <= it <= 20 }

// What the cottage would see of a sun that obeyed no physics.
pub fn wandering(start: Zone, moves: [Move]) -> List<Event> {
  var record = Record(start)
  for i, move in moves {
    at = record.now + move.weeks_later * ticks_per_week
    if at > last_tick { break }
    if i > 0 and move.toward != moves[i - 1].toward { record.turn_sun(at - 1, move.toward) }
    record.move_sun(at, move.toward)
  }

  record.events
}
