// The cottage on its island. The units are hundredths of the picture's height, measured from the
// doorstep.
import browser
import math { pi }
import ../rules/vector { Vector }
import ./color { hex, sunlight }
import ./sky { Sky }

pub fn draw_island(sky: Sky) {
  surface = sky.surface
  scale = min(surface.height, 0.8 * surface.width) / 100.0
  surface.place(Vector(surface.width / 2.0, sky.horizon() + 6.0 * scale), scale, 0.0, () => {
    draw_ground(sky)
    draw_tree(sky)
    draw_smoke(sky)
    draw_cottage(sky)
    draw_watcher(sky)
  })
}

fn shape(sky: Sky, paint: Int, corners: [(F64, F64)]) {
  sky.surface.polygon(corners.map(((x, y)) => Vector(x, y)), sky.light.on(paint))
}

// A low dome on a rounded base.
fn mound(half_width: F64, waterline: F64, height: F64, depth: F64) -> List<Vector> {
  List.filled_by(48, i => {
    round = Vector.polar(1.0, pi * F64(i) / 24.0)
    wobble = 1.0 + 0.12 * (9.0 * round.x).sin()
    Vector(
      half_width * round.x,
      waterline
        + if round.y > 0.0 { depth * round.y * wobble } else { -height * round.y.abs().pow(1.6) },
    )
  })
}

fn draw_ground(sky: Sky) {
  surf = 0.6 * sky.seconds.sin()
  sky.surface.polygon(
    mound(39.0 + surf, 9.5, 4.0, 6.5 + surf / 2.0),
    sky.light.on(0xbfe9ee).faded(0.3),
  )
  sky.surface.polygon(mound(36.0, 9.0, 8.0, 5.0), sky.light.on(0xe6cf9c))
  sky.surface.polygon(mound(32.0, 7.0, 9.5, 4.0), sky.light.on(0x4f9455))
  sky.surface.polygon(mound(25.0, 3.2, 5.8, 3.2), sky.light.on(0x6fb262))
  shape(sky, 0xe6cf9c, [(-1.5, 0.0), (1.5, 0.0), (3.5, 5.0), (2.5, 12.0), (-2.5, 12.0), (0.0, 5.0)])
  draw_shadow(sky)
}

fn draw_shadow(sky: Sky) {
  reach = 14.0 * sky.pose.sun_angle().sin()
  strength = (6.0 * sky.pose.sun_height()).clamp(0.0, 1.0)
  corners = [
    Vector(-9.0, 0.0),
    Vector(9.0, 0.0),
    Vector(8.0 + reach, 3.0),
    Vector(reach - 8.0, 3.0),
  ]
  sky.surface.polygon(corners, hex(0x10203a).faded(0.3 * strength))
}

fn draw_tree(sky: Sky) {
  shape(sky, 0x6b4a36, [(-18.2, 2.0), (-17.6, -9.0), (-16.6, -9.0), (-16.2, 2.0)])
  for (x, y, radius, paint) in [
    (-20.0, -9.5, 3.6, 0x2f7048), (-14.4, -10.0, 3.8, 0x2f7048), (-17.2, -13.0, 4.6, 0x3f8a52),
  ] {
    sky.surface.disc(Vector(x, y), radius, sky.light.on(paint))
  }
}

fn draw_smoke(sky: Sky) {
  for puff in 0..7 {
    age = (sky.seconds / 7.0 + F64(puff) / 7.0).floor_mod(1.0)
    at = Vector(5.2 + 7.0 * age * age + 0.5 * (9.0 * age).sin(), -19.0 - 11.0 * age)
    sky.surface.disc(at, 0.7 + 1.8 * age, sky.light.on(0xffffff).faded(0.5 * (1.0 - age)))
  }
}

fn draw_cottage(sky: Sky) {
  sky.surface.box(4.0, -18.5, 2.4, 5.0, sky.light.on(0x9a8478))
  sky.surface.box(-9.0, -9.0, 18.0, 9.0, sky.light.on(0xfff4e0))
  sky.surface.box(-9.0, -9.0, 18.0, 1.6, sky.light.on(0xd9c8b4))
  shape(sky, 0xd4553f, [(-10.8, -8.4), (-7.0, -15.8), (7.0, -15.8), (10.8, -8.4)])
  sky.surface.box(-1.6, -6.0, 3.2, 6.0, sky.light.on(0x2f7f86))

  // The lamp is lit from sunset to sunrise.
  lamp = (-40.0 * sky.pose.sun_height()).clamp(0.0, 1.0)
  for x in [-5.3, 5.3] {
    sky.surface.glow(Vector(x, -4.4), 11.0, sunlight.faded(0.7 * lamp))
    for (left, top) in [(-1.7, -6.1), (0.15, -6.1), (-1.7, -4.25), (0.15, -4.25)] {
      sky.surface.box(x + left, top, 1.55, 1.55, sky.light.on(0x476a94).toward(sunlight, lamp))
    }
  }
}

// The player stands by the cottage, and points at the sun while it's up.
fn draw_watcher(sky: Sky) {
  (shoulder, coat) = (Vector(16.0, -2.2), 0xf2b134)
  arm = if sky.pose.is_day() { sky.pose.sun_angle() + pi / 2.0 } else { pi / 2.0 }
  for x in [15.3, 16.2] { sky.surface.box(x, 0.0, 0.5, 2.0, sky.light.on(0x2a3050)) }
  shape(sky, coat, [(15.3, -2.8), (16.7, -2.8), (17.2, 0.6), (14.8, 0.6)])
  sky.surface.line([shoulder, shoulder + Vector.polar(2.8, arm)], sky.light.on(coat), width: 0.6)
  sky.surface.disc(Vector(16.0, -3.7), 0.95, sky.light.on(0x6b4430))
}
