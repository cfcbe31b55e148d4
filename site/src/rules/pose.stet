// Where the planet is at one moment, and which way it's turned. The pictures are drawn from this.
import ./calendar { Tick, in_years }
import ./planet { Planet, whole_degrees }
import ./throw { Throw, start }
import ./vector { Vector }

pub data Pose { position: Vector, facing: F64 }

pub fn Pose.in_hand(throw: Throw) -> Pose {
  Pose { position: start, facing: F64(throw.cottage).to_radians() }
}

pub fn Pose.in_orbit(planet: Planet, tick: Tick) -> Pose {
  Pose { position: planet.orbit.position_at(in_years(tick)), facing: planet.facing(tick) }
}

// A lost planet has no year to measure its spin by, so it just tumbles.
pub fn Pose.doomed(throw: Throw, path: [Vector], seconds: F64) -> Pose {
  progress = min(seconds / seconds_to_lose(path), 1.0)
  Pose {
    position: path[(progress * F64(path.size)).to_int_clamped(0, path.size - 1)],
    facing: Pose.in_hand(throw).facing + progress * F64(throw.spin) / 100.0,
  }
}

pub fn seconds_to_lose(path: [Vector]) -> F64 { min(F64(path.size) / 90.0, 2.5) }

pub fn Pose.sun_angle(self) -> F64 { @facing - @position.angle() }

// From -1 at midnight to 1 overhead.
pub fn Pose.sun_height(self) -> F64 { -@sun_angle().cos() }

// This rounds as the record does. On the horizon, the sign of the sun's height is only noise.
pub fn Pose.is_day(self) -> Bool { 90 <= whole_degrees(@sun_angle()).floor_mod(360) < 270 }
