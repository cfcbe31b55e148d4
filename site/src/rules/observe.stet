// Turns a throw into the record of what the cottage sees.
//
// Nothing here samples the sky at intervals, which could miss a brief sunrise. Between two of its
// turns the sun only moves one way, so a binary search finds each boundary that it crosses.
import ./calendar { Tick, last_tick }
import ./faithful { is_faithful, is_up_to_date, looks_like }
import ./orbit { Loss, fate_of }
import ./planet { Planet }
import ./record { Record, Side, Zone, sun_step }
import ./throw { Throw }

// A lost planet has no record, so there's nothing to judge it by.
pub type Outcome = lost(Loss) | seen(planet: Planet, record: Record)

pub fn outcome_of(throw: Throw) -> Outcome {
  claim (result is :lost(_)) == (fate_of(throw) is :lost(_))
  claim if result is :seen(planet, record) {
    fate_of(throw) is :orbits(orbit)
      and identical(planet, Planet { orbit, throw })
      and is_faithful(record, planet)
      and is_up_to_date(record, planet, last_tick)
  }

  match fate_of(throw) {
    :lost(loss) => :lost(loss)
    :orbits(orbit) => {
      planet = Planet { orbit, throw }
      :seen(planet, observe(planet))
    }
  }
}

fn observe(planet: Planet) -> Record {
  claim is_faithful(result, planet) and is_up_to_date(result, planet, last_tick)

  var record = Record(Zone.all[zone_number(planet, 0).floor_mod(4)])
  for turn in planet.turns() {
    invariant is_faithful(record, planet) and is_up_to_date(record, planet, record.now)

    follow_sun(edit record, planet, turn.at)
    record.turn_sun(turn.at, turn.toward)
  }

  follow_sun(edit record, planet, last_tick)
  record
}

// The sun mustn't turn between the record's latest event and `until`.
fn follow_sun(edit record: Record, planet: Planet, until: Tick) {
  require record.now <= until
  proved require is_faithful(record, planet) and is_up_to_date(record, planet, record.now)
  claim record.now <= until
  claim is_faithful(record, planet) and is_up_to_date(record, planet, until)

  var zone = zone_number(planet, record.now)
  last_zone = zone_number(planet, until)
  (toward, step) = if last_zone > zone { (Side.west, 1) } else { (Side.east, -1) }
  while zone != last_zone {
    invariant is_faithful(record, planet) and Int(record.zone) == zone.floor_mod(4)
    invariant (last_zone - zone) * step >= 0
    invariant (zone_number(planet, record.now) - zone) * step <= 0
      or (record.now > 0 and (zone_number(planet, record.now - 1) - zone) * step <= 0)

    at = first_tick(record.now, until, tick => (zone_number(planet, tick) - zone) * step > 0)
    prove at > 0 and (zone_number(planet, at - 1) - zone) * step <= 0
    prove (zone_number(planet, at) - zone) * step > 0
    proof leaving_a_zone(
      record.zone,
      zone,
      toward,
      planet.sun_degrees(at - 1),
      planet.sun_degrees(at),
    )
    record.move_sun(at, toward)
    zone += step
  }
}

pub fn first_tick(from: Tick, to: Tick, has_happened: fn(Tick) -> Bool) -> Tick {
  require from <= to
  claim from <= result <= to
  claim result == to or has_happened(result)
  claim result == from or not has_happened(result - 1)

  var low = from, high = to
  while low < high {
    invariant high == to or has_happened(high)
    invariant low == from or not has_happened(low - 1)

    middle = (low + high) / 2
    if has_happened(middle) { high = middle } else { low = middle + 1 }
  }

  low
}

// These are the horizons, and the ends of noon at 11:00 and 13:00, in degrees from midnight.
const zone_edges = [90, 165, 195, 270]

// Counts the zones westward from the first night, through as many days as it takes.
// Each night's number is a multiple of 4.
pub fn zone_number(planet: Planet, tick: Tick) -> Int { zones_before(planet.sun_degrees(tick)) }

fn zones_before(degrees: Int) -> Int {
  4 * degrees.floor_div(360) + zone_edges.count(edge => edge <= degrees.floor_mod(360))
}

proof fn leaving_a_zone(zone: Zone, number: Int, toward: Side, before: Int, after: Int) {
  require Int(zone) == number.floor_mod(4)
  require if toward == :west {
    zones_before(before) <= number < zones_before(after)
  } else {
    zones_before(before) >= number > zones_before(after)
  }

  claim looks_like(sun_step(zone, toward).1, before, after)
  claim Int(sun_step(zone, toward).0)
    == (if toward == :west { number + 1 } else { number - 1 }).floor_mod(4)
}
