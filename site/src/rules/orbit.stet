// Where a thrown planet goes. Kepler's laws give this as formulas, so a throw's fate is known as it
// leaves the hand, and an orbit never drifts.
import math { pi, tau }
import ./throw { Throw }
import ./vector { Vector }

pub const star_radius = 0.1

// A planet that gets this far away is lost to the star, even if it's too slow to escape a lone one.
pub const star_reach = 4.0

pub type Loss = escapes | hits_star
pub type Fate = orbits(Orbit) | lost(Loss)

// An ellipse. An "anomaly" here is the eccentric anomaly, an angle that's 0 nearest to the star and
// grows by a full turn each year.
pub type Orbit {
  pub readonly semi_major_axis: F64,
  pub readonly eccentricity: F64,
  // This is 1 for counterclockwise and -1 for clockwise.
  pub readonly sense: F64,
  first_anomaly: F64,
}

pub fn fate_of(throw: Throw) -> Fate {
  velocity = throw.velocity()
  (outward, sideways) = (velocity.x, velocity.y)
  eccentricity = (sideways * sideways - 1.0).hypot(outward * sideways)
  inverse_axis = 2.0 - velocity.length().powi(2)
  touches_star = sideways * sideways / (1.0 + eccentricity) <= star_radius
  leaves_reach = 1.0 + eccentricity >= star_reach * inverse_axis

  // On a path that does both, the first to happen depends on which way the planet sets off.
  if touches_star and (outward < 0.0 or not leaves_reach) { return :lost(:hits_star) }
  if leaves_reach { return :lost(:escapes) }

  :orbits(Orbit {
    semi_major_axis: 1.0 / inverse_axis,
    eccentricity,
    sense: sideways.sign(),
    first_anomaly: (outward * inverse_axis.sqrt()).atan2(1.0 - inverse_axis),
  })
}

// How far round the star the planet has gone since the throw, counting whole turns.
pub fn Orbit.angle_at(self, years: F64) -> F64 { @angle_of(@anomaly_at(years)) }

pub fn Orbit.position_at(self, years: F64) -> Vector { @position_of(@anomaly_at(years)) }

pub fn Orbit.position_of(self, anomaly: F64) -> Vector {
  Vector.polar(@semi_major_axis * (1.0 - @eccentricity * anomaly.cos()), @angle_of(anomaly))
}

// When the planet reaches this anomaly, in years since the throw.
pub fn Orbit.time_of(self, anomaly: F64) -> F64 {
  (@mean_anomaly(anomaly) - @mean_anomaly(@first_anomaly)) / tau
}

// How fast the planet is going round the star, in turns a year.
pub fn Orbit.rate_at(self, years: F64) -> F64 {
  distance = 1.0 - @eccentricity * @anomaly_at(years).cos()
  (1.0 - @eccentricity.powi(2)).sqrt() / distance.powi(2)
}

// The anomaly from 0 to pi at which the planet goes round the star at this many turns a year. It's
// none if the planet is always faster than that, or always slower.
pub fn Orbit.anomaly_with_rate(self, turns_a_year: F64) -> F64? {
  if turns_a_year <= 0.0 or @eccentricity < 1e-9 { return none }
  distance = ((1.0 - @eccentricity.powi(2)).sqrt() / turns_a_year).sqrt()
  cosine = (1.0 - distance) / @eccentricity
  if cosine.abs() < 1.0 { cosine.acos() } else { none }
}

// Solves Kepler's equation by Newton's method, which always converges from the orbit's far end.
fn Orbit.anomaly_at(self, years: F64) -> F64 {
  target = @mean_anomaly(@first_anomaly) + tau * years
  var anomaly = (target / tau).floor() * tau + pi
  for _ in 0..40 {
    correction = (@mean_anomaly(anomaly) - target) / (1.0 - @eccentricity * anomaly.cos())
    anomaly -= correction
    if correction.abs() < 1e-12 { break }
  }

  anomaly
}

fn Orbit.mean_anomaly(self, anomaly: F64) -> F64 { anomaly - @eccentricity * anomaly.sin() }

fn Orbit.angle_of(self, anomaly: F64) -> F64 {
  @sense * (@true_anomaly(anomaly) - @true_anomaly(@first_anomaly))
}

// This form of the formula keeps growing from one year to the next, where the usual one wraps.
fn Orbit.true_anomaly(self, anomaly: F64) -> F64 {
  beta = @eccentricity / (1.0 + (1.0 - @eccentricity.powi(2)).sqrt())
  anomaly + 2.0 * (beta * anomaly.sin()).atan2(1.0 - beta * anomaly.cos())
}
