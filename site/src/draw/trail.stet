// The line that the sun draws across the cottage's sky.
import ../rules/calendar { Tick, ticks_per_week, ticks_per_year }
import ../rules/track { Sample, between, each_backward_run }
import ../rules/vector { Vector }
import ./color { backward, white }
import ./sky { Sky }

// While a throw is being aimed, this shows its first year.
pub fn draw_forecast(sky: Sky, track: [Sample]) {
  year = between(track, 0, ticks_per_year)
  sky.surface.line(places(sky, year), white.faded(0.5), dash: 2.5)
  draw_backward_runs(sky, year, 1.0)
}

// A ring shows where the sun is while the sea hides it.
pub fn draw_wake(sky: Sky, track: [Sample], now: Tick) {
  (sun, radius) = (sky.sun_place(sky.pose), sky.sun_radius())
  sky.surface.ring(sun, radius, white.faded(0.35))
  sky.surface.avoiding(sun, radius, () => draw_fading_line(sky, track, now))
}

// Lines of several lengths lie over each other, so that the wake fades with age.
fn draw_fading_line(sky: Sky, track: [Sample], now: Tick) {
  for weeks in [10, 16, 22, 28, 34] {
    wake = between(track, now - weeks * ticks_per_week, now)
    sky.surface.line(places(sky, wake), white.faded(0.14), width: 1.5)
    draw_backward_runs(sky, wake, 0.4)
  }
}

fn draw_backward_runs(sky: Sky, track: [Sample], opacity: F64) {
  each_backward_run(
    track,
    run => sky.surface.line(places(sky, run), backward.faded(opacity), width: 3.5),
  )
}

fn places(sky: Sky, track: [Sample]) -> List<Vector> {
  track.map(sample => sky.sun_place(sample.pose))
}
