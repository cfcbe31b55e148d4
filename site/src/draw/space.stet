// The left half of the split view: the star, the orbit and the planet.
import ../rules/orbit { star_radius, star_reach }
import ../rules/path { arc_of }
import ../rules/planet { Planet }
import ../rules/throw { Throw, start }
import ../rules/vector { Vector }
import ./camera { Lens, arrow_tip }
import ./color { backward, handle, hex, mist, sunlight, white }
import ./globe { draw_globe }
import ./specks { specks }
import ./surface { Surface }

const danger = hex(0xff8a5c)

pub data Space { surface: Surface, lens: Lens }

pub fn Space.draw_star(self) {
  @surface.wash(0.0, @surface.height, [hex(0x080b1e), hex(0x11142f)])
  for speck in specks[..120] {
    at = Vector(speck.x * @surface.width, speck.y * @surface.height)
    @surface.disc(at, 0.5 + 0.7 * speck.size, white.faded(0.15 + 0.35 * speck.size))
  }

  radius = star_radius * @lens.scale
  @surface.ring(@lens.origin, star_reach * @lens.scale, danger.faded(0.4), dash: 4.0)
  @surface.glow(@lens.origin, radius * 12.0, hex(0xff9440).faded(0.4))
  @surface.glow(@lens.origin, radius * 4.0, sunlight)
  @surface.disc(@lens.origin, radius, hex(0xfff3cf))
}

// There's a bead for each week, so they spread out where the planet hurries.
pub fn Space.draw_orbit(self, planet: Planet, path: [Vector]) {
  @surface.line(@on_screen(path), mist.faded(0.4))
  if planet.backward_stretch() is some((from, to)) {
    stretch = @on_screen(arc_of(planet.orbit, from, to))
    @surface.line(stretch, backward.faded(0.2), width: 11.0)
    @surface.line(stretch, backward, width: 3.0)
  }

  for week in 0..52 {
    @surface.disc(@lens.to_screen(planet.orbit.position_at(F64(week) / 52.0)), 1.7, hex(0xdde3ff))
  }
}

pub fn Space.draw_doomed_path(self, path: [Vector]) {
  @surface.line(@on_screen(path), danger, width: 1.5, dash: 4.0)
}

pub fn Space.draw_aim(self, throw: Throw) {
  (at, tip) = (@lens.to_screen(start), @lens.to_screen(arrow_tip(throw)))
  @surface.disc(tip, 14.0, handle.faded(0.18))
  @surface.arrow([at, tip], handle)
  draw_globe(@surface, at, @planet_radius(), F64(throw.cottage).to_radians(), 0.0)
}

// The planet is drawn far too large, so that its cottage can be seen.
fn Space.planet_radius(self) -> F64 { (0.1 * @lens.scale).clamp(9.0, 15.0) }

fn Space.on_screen(self, points: [Vector]) -> List<Vector> {
  points.map(point => @lens.to_screen(point))
}
