// The planet close up, with an arrow that winds round it once for each turn in a year.
import math { tau }
import ../rules/pose { Pose }
import ../rules/throw { Throw, top_spin }
import ../rules/vector { Vector }
import ./color { handle, sunlight }
import ./globe { draw_globe }
import ./surface { Surface }

fn globe_radius(size: Vector) -> F64 { 0.19 * min(size.x, size.y) }

fn cottage_place(size: Vector, pose: Pose) -> Vector {
  size / 2.0 + Vector.polar(1.2 * globe_radius(size), pose.facing).flipped()
}

pub fn is_on_cottage(point: Vector, size: Vector, pose: Pose) -> Bool {
  (point - cottage_place(size, pose)).length() < 0.65 * globe_radius(size)
}

pub fn draw_close_up(surface: Surface, throw: Throw, pose: Pose) {
  (middle, radius) = (surface.size() / 2.0, globe_radius(surface.size()))
  sunward = -Vector.polar(radius, pose.position.angle()).flipped()
  surface.disc(middle, 2.6 * radius, handle.faded(0.05))
  surface.glow(middle + sunward, 1.6 * radius, sunlight)
  if throw.spin != 0 {
    surface.arrow(spiral(throw).map(point => middle + point.flipped() * radius), handle)
  }

  surface.disc(cottage_place(surface.size(), pose), 0.5 * radius, handle.faded(0.2))
  draw_globe(surface, middle, radius, pose)
}

// It starts over the cottage, and ends where the cottage will be facing a year later.
fn spiral(throw: Throw) -> List<Vector> {
  List.filled_by(161, i => {
    wound = F64(throw.spin) * F64(i) / 160.0
    Vector.polar(
      1.8 + 0.65 * wound.abs() / F64(top_spin),
      Pose.in_hand(throw).facing + tau * wound / 100.0,
    )
  })
}
