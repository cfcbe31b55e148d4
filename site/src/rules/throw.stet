// All that a player chooses. These are whole numbers, so that a throw can be repeated exactly.
//
// The star is at the origin, with y pointing up. The units are those in which the planet starts 1
// to its right, and a speed of 1 keeps it on a circle.
import json { Json }
import ./vector { Vector }

pub const start = Vector(1.0, 0.0)
pub const circling_speed = 300
pub const top_speed = 500
pub const top_spin = 400

// In tenths of a kilometer a second.
pub type Speed = Int where 0 <= it <= top_speed

// Counterclockwise, where 0 points straight away from the star.
pub type Degrees = Int where 0 <= it < 360

// In hundredths of a turn a year, counterclockwise.
pub type Spin = Int where -top_spin <= it <= top_spin

pub data Throw { speed: Speed, heading: Degrees, spin: Spin, cottage: Degrees }
pub Throw is Json

// The page opens at dawn, with a throw whose sun doubles back a little too high in the sky.
pub const first_throw = Throw { speed: 300, heading: 62, spin: 215, cottage: 97 }

pub fn Throw.velocity(self) -> Vector {
  Vector.polar(F64(@speed) / F64(circling_speed), F64(@heading).to_radians())
}

// The same throw, sent off as near to this velocity as it can be.
pub fn Throw.with_velocity(self, velocity: Vector) -> Throw {
  speed = (velocity.length() * F64(circling_speed)).round().to_int_clamped(0, top_speed)
  Throw { ..self, speed, heading: degrees_of(velocity) }
}

pub fn degrees_of(direction: Vector) -> Degrees {
  direction.angle().to_degrees().round().to_int_clamped().floor_mod(360)
}

// Whether the planet goes round the star counterclockwise.
pub fn Throw.is_counterclockwise(self) -> Bool { @heading <= 180 }
