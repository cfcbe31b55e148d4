// What it means for a record to be true to the sky. It's stated in degrees, apart from the zones by
// which the record is made, so that those can be proved against it. None of this runs.
import ./calendar { Tick }
import ./planet { Planet }
import ./record { Record, Sight }

// Every event but a turn is at a tick on which the sun crosses that very line, going that way.
pub spec fn is_faithful(record: Record, planet: Planet) -> Bool {
  every event in record.events {
    event.sight is :turn(_)
      or (event.at > 0
        and looks_like(event.sight, planet.sun_degrees(event.at - 1), planet.sun_degrees(event.at)))
  }
}

pub spec fn looks_like(sight: Sight, before: Int, after: Int) -> Bool {
  opaque
  match sight {
    :sunrise(:east) => passes(90, before, after)
    :sunset(:east) => passes(90, after, before)
    :sunrise(:west) => passes(270, after, before)
    :sunset(:west) => passes(270, before, after)
    :noon_begins => passes(180 - 15, before, after) or passes(180 + 15, after, before)
    :noon_ends => passes(180 + 15, before, after) or passes(180 - 15, after, before)
    :turn(_) => false
  }
}

// Whether going westward from one place to the other passes the line, on any of the sun's circuits.
spec fn passes(line: Int, from: Int, to: Int) -> Bool {
  (from - line).floor_div(360) < (to - line).floor_div(360)
}

// Whether the record has the sun in the part of the sky where it is at this tick.
pub spec fn is_up_to_date(record: Record, planet: Planet, tick: Tick) -> Bool {
  degrees = planet.sun_degrees(tick).floor_mod(360)
  match record.zone {
    :below => degrees < 90 or degrees >= 270
    :eastern => 90 <= degrees < 180 - 15
    :overhead => 180 - 15 <= degrees < 180 + 15
    :western => 180 + 15 <= degrees < 270
  }
}
