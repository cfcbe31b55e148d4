// The planet from above its pole, with the cottage standing on its equator.
import browser
import math { pi }
import ../rules/pose { Pose }
import ../rules/vector { Vector }
import ./color { hex, sunlight }
import ./surface { Surface }

// The x, y and radius of each patch of land, on a globe of radius 1 whose cottage is at the top.
const land = [
  (0.0, -0.79, 0.21), (0.17, -0.7, 0.14), (-0.55, 0.2, 0.3), (-0.36, 0.48, 0.24),
  (-0.62, -0.1, 0.17), (0.55, 0.3, 0.2), (0.66, 0.06, 0.14), (0.2, 0.74, 0.11),
]

pub fn draw_globe(surface: Surface, at: Vector, radius: F64, pose: Pose) {
  tilt = pi / 2.0 - pose.facing
  surface.glow(at, radius * 2.0, hex(0x6fb8ff).faded(0.8))
  surface.disc(at, radius, hex(0x3f93d8))
  surface.place(at, radius, tilt, () => {
    for (x, y, size) in land { surface.disc(Vector(x, y), size, hex(0x7cc27a)) }
    surface.disc(Vector {}, 0.17, hex(0xf2f8ff))
  })

  surface.place(at, radius, -pose.position.angle(), () => draw_night_side(surface))
  surface.place(at, radius, tilt, () => draw_cottage(surface, not pose.is_day()))
}

fn draw_night_side(surface: Surface) {
  surface.pen.fill_style = hex(0x0a1030).faded(0.74).css()
  surface.pen.begin_path()
  surface.pen.arc(0, 0, 1.01, -pi / 2.0, pi / 2.0)
  surface.pen.fill()
}

fn draw_cottage(surface: Surface, is_night: Bool) {
  surface.box(-0.19, -1.26, 0.38, 0.3, hex(if is_night { 0x8288b4 } else { 0xfff4e0 }))
  surface.polygon([Vector(-0.28, -1.25), Vector(0.0, -1.52), Vector(0.28, -1.25)], hex(0xe2604a))
  surface.box(-0.06, -1.18, 0.12, 0.13, if is_night { sunlight } else { hex(0x35507a) })
}
