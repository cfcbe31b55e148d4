// The right half of the split view: the whole sky over the cottage, with east on the left. The
// horizon is open sea, so that no hill hides a sun that the record says is up.
import math { tau }
import ../rules/orbit { Loss }
import ../rules/pose { Pose }
import ../rules/vector { Vector }
import ./color { hex, white }
import ./daylight { Light }
import ./specks { specks }
import ./surface { Surface }

// `seconds` only moves the scenery, such as the glints on the sea.
pub data Sky { surface: Surface, pose: Pose, light: Light, seconds: F64 }

pub fn Sky.new(surface: Surface, pose: Pose, seconds: F64) -> Sky {
  Sky { surface, pose, light: Light.at(pose.sun_height()), seconds }
}

pub fn Sky.horizon(self) -> F64 { 0.64 * @surface.height }

// A nearer sun rides a smaller arch. That's artistic license, which opens a path that doubles back
// into a loop that can be seen. Below the horizon the arch is flattened to fit the picture.
pub fn Sky.sun_place(self, pose: Pose) -> Vector {
  arch = 1.08 - 0.5 * (0.45 / pose.position.length()).tanh()
  rise = 0.6 * arch * pose.sun_height()
  lift = if rise >= 0.0 { rise } else { 0.34 * (rise / 0.34).tanh() }
  Vector(
    (0.5 - 0.45 * arch * pose.sun_angle().sin()) * @surface.width,
    @horizon() - lift * @surface.height,
  )
}

pub fn Sky.draw(self) {
  @surface.wash(0.0, @horizon() + 1.0, [@light.zenith, @light.middle, @light.horizon])
  @draw_stars()
  @draw_sun()
  @draw_clouds()
  @draw_sea()
  for (name, x) in [("East", 26.0), ("West", @surface.width - 26.0)] {
    @surface.label(name, Vector(x, @surface.height - 15.0), white.faded(0.85))
  }
}

// A lost planet's view burns out or freezes over. `aftermath` is the seconds since its path ended.
pub fn Sky.draw_ending(self, loss: Loss, aftermath: F64) {
  color = hex(if loss == :hits_star { 0xe2571e } else { 0x050818 })
  thickness = 0.85 * (1.0 + aftermath / 0.7).clamp(0.0, 1.0)
  @surface.box(0.0, 0.0, @surface.width, @surface.height, color.faded(thickness))
}

// The stars wheel evenly with the planet's spin, whatever the sun is doing.
fn Sky.draw_stars(self) {
  darkness = (0.15 - 3.0 * @pose.sun_height()).clamp(0.0, 1.0)
  if darkness == 0.0 { return }

  pole = Vector(@surface.width / 2.0, @horizon())
  for speck in specks {
    at = pole + Vector.polar(speck.y.sqrt() * pole.length(), tau * speck.x + @pose.facing)
    @surface.disc(
      at,
      0.6 + speck.size,
      white.faded(darkness * (0.55 + 0.45 * speck.flicker(@seconds))),
    )
  }
}

pub fn Sky.sun_radius(self) -> F64 { @surface.height * sun_size(@pose) }

// The sun's radius, as a fraction of the picture's height.
pub fn sun_size(pose: Pose) -> F64 { min(0.036 / pose.position.length().pow(0.8), 0.16) }

fn Sky.draw_sun(self) {
  (at, radius) = (@sun_place(@pose), @sun_radius())
  strength = (1.0 + 2.5 * @pose.sun_height()).clamp(0.0, 1.0)
  @surface.glow(at, 22.0 * radius, @light.sun.faded(0.65 * strength))
  @surface.glow(at, 4.0 * radius, @light.sun.faded(strength))
  @surface.disc(at, radius, @light.sun.toward(hex(0xfffdf0), 0.8))
}

fn Sky.draw_clouds(self) {
  color = @light.horizon.toward(@light.tint, 0.5).faded(0.3)
  for speck in specks[..6] {
    across = (speck.x + @seconds * (0.003 + 0.005 * speck.y)).floor_mod(1.0) * 1.4 - 0.3
    at = Vector(across * @surface.width, (0.85 - 0.55 * speck.y) * @horizon())
    @surface.place(at, @surface.width * (0.05 + 0.05 * speck.y), 0.0, () => {
      @surface.line([Vector(0.0, 0.0), Vector(1.6, 0.0)], color, width: 0.16)
      @surface.line([Vector(0.45, -0.16), Vector(1.15, -0.16)], color, width: 0.16)
    })
  }
}

fn Sky.draw_sea(self) {
  deep = @light.on(0x14507e)
  @surface.wash(@horizon(), @surface.height, [
    @light.middle.toward(deep, 0.45),
    @light.zenith.toward(deep, 0.6),
    deep,
  ])

  shine = (0.6 + 5.0 * @pose.sun_height()).clamp(0.0, 1.0)
  sun_x = @sun_place(@pose).x
  for i, speck in specks[..110] {
    is_glint = i % 2 == 0
    spread = (speck.x - 0.5) * @sun_radius() * (1.6 + 4.0 * speck.y)
    x = if is_glint { sun_x + spread } else { speck.x * @surface.width }
    y = @horizon() + 2.0 + speck.y.powi(2) * 0.8 * (@surface.height - @horizon())
    color = if is_glint { @light.sun.faded(0.9 * shine) } else { @light.horizon.faded(0.3) }
    length = 5.0 + 14.0 * speck.y
    @surface.box(x - length / 2.0, y, length, 1.2, color.faded(speck.flicker(@seconds)))
  }
}
