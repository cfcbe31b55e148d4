// The line that a thrown planet follows. It's only for drawing, and nothing is judged by it.
import math { tau }
import ./orbit { Loss, Orbit, fate_of, star_radius, star_reach }
import ./throw { Throw, start }
import ./vector { Vector }

pub fn path_of(throw: Throw) -> List<Vector> {
  match fate_of(throw) {
    :orbits(orbit) => arc_of(orbit, 0.0, tau)
    :lost(loss) => doomed_path(throw, loss)
  }
}

// The part of an orbit between two anomalies.
pub fn arc_of(orbit: Orbit, from: F64, to: F64) -> List<Vector> {
  List.filled_by(121, i => orbit.position_of(from + (to - from) * F64(i) / 120.0))
}

// A lost planet's path may not be an ellipse, so this follows gravity in equal steps of time. It
// stops a little early, so that it can't slip past an edge that the true path only grazes.
fn doomed_path(throw: Throw, loss: Loss) -> List<Vector> {
  step = 0.001
  var position = start, velocity = throw.velocity(), points = List<Vector>()
  for i in 0..30_000 {
    if i % 10 == 0 { points.push(position) }
    position += velocity * (step / 2.0)
    velocity -= position * (step / position.length().powi(3))
    position += velocity * (step / 2.0)
    if loss == :hits_star and position.length() <= star_radius * 1.01 { break }
    if loss == :escapes and position.length() >= star_reach * 0.999 { break }
  }

  points + [position]
}
