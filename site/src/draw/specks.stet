// A fixed scatter of points, for stars and for glints on the sea.
import random

// Each number is from 0 to 1.
pub data Speck { x: F64, y: F64, size: F64 }

pub const specks: List<Speck> = scatter(220)

fn scatter(count: Size) -> List<Speck> {
  var rng = random.new(7)
  List.filled_by(count, _ => Speck { x: rng.float(), y: rng.float(), size: rng.float().powi(3) })
}

// From 0 to 1, at a pace of the speck's own.
pub fn Speck.flicker(self, seconds: F64) -> F64 {
  0.5 + 0.5 * (seconds * (0.8 + 1.5 * @y) + 90.0 * @x).sin()
}
