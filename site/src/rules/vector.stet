pub data Vector { x: F64 = 0.0, y: F64 = 0.0 }
pub Vector is vector

pub fn Vector.new(x: F64, y: F64) -> Vector { Vector { x, y } }

pub fn Vector.polar(length: F64, angle: F64) -> Vector {
  Vector(length * angle.cos(), length * angle.sin())
}

pub fn Vector.length(self) -> F64 { @x.hypot(@y) }
pub fn Vector.angle(self) -> F64 { @y.atan2(@x) }

// Space has y pointing up, and a canvas has it pointing down.
pub fn Vector.flipped(self) -> Vector { Vector(@x, -@y) }
