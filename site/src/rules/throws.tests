// The throws that many tests use, and helpers for making others and seeing what comes of them.
import ./link { Link }
import ./observe { outcome_of }
import ./planet { Planet }
import ./record { Event }
import ./throw { Throw }

// Mercury's orbit and spin, which win the encore.
pub const mercury = "encore.267.90.150.0"
pub const mercury_throw = link_of(mercury).throw

// What the page opens with, which misses the double sunrise.
pub const opening = "double_sunrise.300.62.215.97"

pub fn link_of(code: Str) -> Link { Link.parse(code) else panic("that link can't be read") }

// A mirrored throw goes round the star the other way, and spins the other way too.
pub fn mirrored_if(is_mirrored: Bool, throw: Throw) -> Throw {
  if not is_mirrored { return throw }
  Throw { ..throw, heading: (360 - throw.heading) % 360, spin: -throw.spin }
}

// These are for a throw that's known to stay in orbit.
pub fn planet_of(throw: Throw) -> Planet { watch(throw).0 }
pub fn events_of(throw: Throw) -> List<Event> { watch(throw).1 }

pub fn watch(throw: Throw) -> (Planet, List<Event>) {
  :seen(planet, record) = outcome_of(throw) else panic("the planet was lost")
  (planet, record.events)
}
