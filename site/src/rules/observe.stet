// Turns a throw into the record of what the cottage sees.
//
// Nothing here samples the sky at intervals, which could miss a brief sunrise. Between two of its
// turns the sun only moves one way, so a binary search finds each boundary that it crosses.
import ./calendar { Tick, last_tick }
import ./orbit { Loss, fate_of }
import ./planet { Planet }
import ./record { Record, Side, Zone }
import ./throw { Throw }

// A lost planet has no record, so there's nothing to judge it by.
pub type Outcome = lost(Loss) | seen(planet: Planet, record: Record)

pub fn outcome_of(throw: Throw) -> Outcome {
  claim (result is :lost(_)) == (fate_of(throw) is :lost(_))

  match fate_of(throw) {
    :lost(loss) => :lost(loss)
    :orbits(orbit) => {
      planet = Planet { orbit, throw }
      :seen(planet, observe(planet))
    }
  }
}

fn observe(planet: Planet) -> Record {
  var record = Record(Zone.all[zone_number(planet, 0).floor_mod(4)])
  for turn in planet.turns() {
    follow_sun(edit record, planet, turn.at)
    record.turn_sun(turn.at, turn.toward)
  }

  follow_sun(edit record, planet, last_tick)
  record
}

// The sun mustn't turn between the record's latest event and `until`.
fn follow_sun(edit record: Record, planet: Planet, until: Tick) {
  require record.now <= until
  claim record.now <= until

  var zone = zone_number(planet, record.now)
  last_zone = zone_number(planet, until)
  (toward, step) = if last_zone > zone { (Side.west, 1) } else { (Side.east, -1) }
  while zone != last_zone {
    at = first_tick(record.now, until, tick => (zone_number(planet, tick) - zone) * step > 0)
    record.move_sun(at, toward)
    zone += step
  }
}

pub fn first_tick(from: Tick, to: Tick, has_happened: fn(Tick) -> Bool) -> Tick {
  require from <= to
  claim from <= result <= to

  var low = from, high = to
  while low < high {
    middle = (low + high) / 2
    if has_happened(middle) { high = middle } else { low = middle + 1 }
  }

  low
}

// These are the horizons, and the ends of noon at 11:00 and 13:00, in degrees from midnight.
const zone_edges = [90, 165, 195, 270]

// Counts the zones westward from the first night, through as many days as it takes.
// Each night's number is a multiple of 4.
pub fn zone_number(planet: Planet, tick: Tick) -> Int {
  // Without rounding, a sun that stands still on the horizon would flicker with the last bit.
  thousandths = (planet.sun_angle(tick).to_degrees() * 1000.0).round().to_int_clamped()
  degrees = thousandths.floor_div(1000)
  4 * degrees.floor_div(360) + zone_edges.count(edge => edge <= degrees.floor_mod(360))
}
