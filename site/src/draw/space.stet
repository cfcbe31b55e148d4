// The left half of the split view: the star, the orbit and the planet.
import math { pi, tau }
import ../rules/orbit { Loss, star_radius, star_reach }
import ../rules/path { arc_of }
import ../rules/planet { Planet }
import ../rules/pose { Pose }
import ../rules/throw { Throw, start }
import ../rules/vector { Vector }
import ./camera { Lens, arrow_tip }
import ./color { backward, handle, hex, mist, sunlight, white }
import ./globe { draw_globe }
import ./specks { specks }
import ./surface { Surface }

const danger = hex(0xff8a5c)

pub data Space { surface: Surface, lens: Lens }

pub fn Space.draw_star(self) {
  @surface.wash(0.0, @surface.height, [hex(0x080b1e), hex(0x11142f)])
  for speck in specks[..120] {
    at = Vector(speck.x * @surface.width, speck.y * @surface.height)
    @surface.disc(at, 0.5 + 0.7 * speck.size, white.faded(0.15 + 0.35 * speck.size))
  }

  radius = star_radius * @lens.scale
  @surface.ring(@lens.origin, star_reach * @lens.scale, danger.faded(0.4), dash: 4.0)
  @surface.glow(@lens.origin, radius * 12.0, hex(0xff9440).faded(0.4))
  @surface.glow(@lens.origin, radius * 4.0, sunlight)
  @surface.disc(@lens.origin, radius, hex(0xfff3cf))
}

// There's a bead for each week, so they spread out where the planet hurries.
pub fn Space.draw_orbit(self, planet: Planet, path: [Vector]) {
  @surface.line(@on_screen(path), mist.faded(0.4))
  if planet.backward_stretch() is some((from, to)) {
    stretch = @on_screen(arc_of(planet.orbit, from, to))
    @surface.line(stretch, backward.faded(0.2), width: 11.0)
    @surface.line(stretch, backward, width: 3.0)
  }

  for week in 0..52 {
    @surface.disc(@lens.to_screen(planet.orbit.position_at(F64(week) / 52.0)), 1.7, hex(0xdde3ff))
  }
}

pub fn Space.draw_doomed_path(self, path: [Vector]) {
  @surface.line(@on_screen(path), danger, width: 1.5, dash: 4.0)
}

pub fn Space.draw_aim(self, throw: Throw) {
  (at, tip) = (@lens.to_screen(start), @lens.to_screen(arrow_tip(throw)))
  @surface.disc(tip, 14.0, handle.faded(0.18))
  @surface.arrow([at, tip], handle)
  draw_globe(@surface, at, @planet_radius(), Pose.in_hand(throw))
}

// The straight line is the cottage's horizon, so it's day while the star is on the roof's side.
pub fn Space.draw_flight(self, pose: Pose) {
  (at, radius) = (@lens.to_screen(pose.position), @planet_radius())
  doorstep = at + Vector.polar(radius, pose.facing).flipped()
  along = Vector.polar(3.0 * radius, pose.facing + pi / 2.0).flipped()
  @surface.line([@lens.origin, at], sunlight.faded(0.25))
  @surface.line([doorstep - along, doorstep + along], white.faded(0.55))
  draw_globe(@surface, at, radius, pose)
}

// `aftermath` is the seconds since the planet reached the end of its path.
pub fn Space.draw_loss(self, loss: Loss, pose: Pose, aftermath: F64) {
  at = @lens.to_screen(pose.position)
  if aftermath >= 1.0 { return }
  if aftermath > 0.0 and loss == :hits_star {
    @draw_sparks(at, aftermath)
  } else {
    draw_globe(@surface, at, @planet_radius() * min(1.0 - aftermath, 1.0), pose)
  }
}

fn Space.draw_sparks(self, at: Vector, progress: F64) {
  @surface.glow(at, 40.0 + 160.0 * progress, white.faded(1.0 - progress))
  for speck in specks[..60] {
    offset = Vector.polar(120.0 * speck.y * progress.sqrt(), tau * speck.x)
    @surface.disc(at + offset, 1.0 + 2.0 * speck.size, danger.faded(1.0 - progress))
  }
}

// The planet is drawn far too large, so that its cottage can be seen.
fn Space.planet_radius(self) -> F64 { (0.1 * @lens.scale).clamp(9.0, 15.0) }

fn Space.on_screen(self, points: [Vector]) -> List<Vector> {
  points.map(point => @lens.to_screen(point))
}
