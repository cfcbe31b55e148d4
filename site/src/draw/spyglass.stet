// An enlarged view of one horizon, in which a slight double sunrise or sunset can be seen.
import ../rules/calendar { Tick }
import ../rules/doubles { Double }
import ../rules/pose { Pose }
import ../rules/record { Side }
import ../rules/vector { Vector }
import ./color { backward, hex, white }
import ./daylight { Light }
import ./sky { sun_size }
import ./surface { Surface }

// The sun stays this far from the rim at its turns. Lengths are fractions of the glass's width.
const margin = 0.07

// `horizon` is measured from the top, and the sun moves by `zoom` for each radian.
data Optics { double: Double, horizon: F64, zoom: F64, sun_radius: F64 }

fn Optics.new(double: Double) -> Optics {
  // In the cottage's view, a radian near the horizon is less than 0.8 of the height. So there the
  // turns are fewer sun-widths apart than this.
  size = sun_size(Pose.in_orbit(double.planet, double.turns.0))
  widths_apart = max(2.5, 0.8 * double.swing() / (2.0 * size))

  sun_width = (1.0 - 2.0 * margin) / (widths_apart + 1.0)
  zoom = widths_apart * sun_width / double.swing()
  midway = (double.sun_height(double.turns.0) + double.sun_height(double.turns.1)) / 2.0
  Optics { double, horizon: 0.5 + zoom * midway, zoom, sun_radius: sun_width / 2.0 }
}

fn Optics.sun_from_top(self, tick: Tick) -> F64 { @horizon - @zoom * @double.sun_height(tick) }

// The pixels that are left on each side of the glass, for its rim and a little sky.
pub const inset = 8.0

// As a fraction of the view's height. Any wider, and the glass would reach down to the cottage.
const widest = 0.47

// Which top corner of the cottage's view the glass hangs in, and how many pixels wide it is.
pub data Perch { side: Side = :west, width: F64 = 0.0 }

// The glass and its label keep to the half of the view that the sun isn't in, and shrink if its rim
// reaches into that. The horizon can't decide it, as a very near sun can cross the sky in a week.
pub fn Perch.clear_of(sun: Vector, sun_radius: F64, view_size: Vector) -> Perch {
  strip = max(sun.x, view_size.x - sun.x) - sun_radius
  room = min(strip, view_size.x / 2.0) - 2.0 * inset
  Perch {
    side: if sun.x > view_size.x / 2.0 { :east } else { :west },
    width: min(room, widest * view_size.y),
  }
}

pub fn draw_spyglass(surface: Surface, double: Double, now: Tick) {
  (optics, size) = (Optics(double), surface.height)
  light = Light.at(Pose.in_orbit(double.planet, now).sun_height())
  (horizon, radius) = (optics.horizon * size, optics.sun_radius * size)
  sun = Vector(surface.width / 2.0, optics.sun_from_top(now) * size)
  face = light.sun.toward(hex(0xfffdf0), 0.8)
  surface.wash(0.0, horizon + 1.0, [light.middle, light.horizon])
  surface.glow(sun, 4.0 * radius, light.sun)
  surface.disc(sun, radius, face)

  // The sun shows dimly through the sea, so that its lower turn is in sight too.
  deep = light.on(0x14507e)
  surface.wash(horizon, size, [light.middle.toward(deep, 0.6), deep])
  surface.disc(sun, radius, face.faded(0.2))
  rim = if double.planet.is_sun_backward(now) { backward } else { white.faded(0.5) }
  surface.ring(sun, radius, rim, width: 2.0)
}
