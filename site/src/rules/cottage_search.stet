// Finds a place for the cottage at which a throw would have a double sunrise.
//
// Making all 360 records would hold up the verdict. So a quick look at the sun's turns picks the
// likely places, and only those are observed and judged.
import ./calendar { Tick, last_tick }
import ./commissions { Commission }
import ./findings { double_within }
import ./observe { first_tick, outcome_of, zone_number }
import ./orbit { fate_of }
import ./planet { Planet }
import ./terms
import ./throw { Degrees, Throw }

pub fn place_for_double_sunrise(throw: Throw) -> Degrees? {
  claim if result is some(cottage) {
    outcome_of(Throw { ..throw, cottage }) is :seen(_, record)
      and terms.double_sunrise(record.events)
  }

  :orbits(orbit) = fate_of(throw) else return none
  for cottage in 0..360 {
    moved = Throw { ..throw, cottage }
    if might_rise_twice(Planet { orbit, throw: moved })
        and outcome_of(moved) is :seen(_, record)
        and Commission.double_sunrise.is_met(record.events) {
      return cottage
    }
  }

  none
}

// In a double sunrise the sun rises, turns by day, sinks back into the same night, and turns again.
// It only turns twice a year, so no other turn is near enough to matter.
fn might_rise_twice(planet: Planet) -> Bool {
  turns = planet.turns()
  for i in 1..turns.size {
    (by_day, by_night) = (turns[i - 1].at, turns[i].at)
    earliest = max(by_night - double_within, 0)
    night = zone_number(planet, by_night)
    climb = zone_number(planet, by_day) - night
    if by_day < earliest or night.floor_mod(4) != 0 or climb.abs() is not 1..=3 { continue }

    dawn = first_tick(earliest, by_day, tick => (zone_number(planet, tick) - night) * climb > 0)
    deadline = min(dawn + double_within, last_tick)
    if dawn > 0 and (zone_number(planet, deadline) - night) * climb > 0 { return true }
  }

  false
}
