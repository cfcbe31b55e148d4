// The sun's whole journey as a list of points, for drawing lines through.
import ./calendar { Tick, in_years, last_tick, nearest_tick }
import ./planet { Planet }
import ./pose { Pose }

pub data Sample { at: Tick, pose: Pose, is_backward: Bool }

// The samples bunch up where things happen fast, so the sun moves only a few degrees between them.
pub fn track_of(planet: Planet) -> List<Sample> {
  var track = List<Sample>(), at: Tick = 0
  loop {
    track.push(Sample {
      at,
      pose: Pose.in_orbit(planet, at),
      is_backward: planet.is_sun_backward(at),
    })

    if at == last_tick { return track }
    haste = 1.0 + planet.orbit.rate_at(in_years(at)) + F64(planet.throw.spin.abs()) / 100.0
    at = min(at + 1 + nearest_tick(1.0 / (100.0 * haste)), last_tick)
  }
}

pub fn between(track: [Sample], from: Int, to: Int) -> [Sample] {
  track[
    track.partition_point(sample => sample.at < from)..track.partition_point(
      sample => sample.at <= to
    )
  ]
}

// Passes each run of samples in which the sun is going backward.
pub fn each_backward_run(track: [Sample], use: fn([Sample])) {
  var first = 0
  for i in 0..=track.size {
    if i < track.size and track[i].is_backward { continue }
    if first < i { use(track[first..i]) }
    first = i + 1
  }
}
