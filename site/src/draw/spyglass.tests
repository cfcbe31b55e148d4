import ../rules/calendar { last_tick, ticks_per_week }
import ../rules/commissions { Commission }
import ../rules/doubles { double_near, slight_doubles }
import ../rules/evidence { evidence }
import ../rules/orbit { fate_of }
import ../rules/planet { Planet }
import ../rules/record { Event }
import ../rules/throw { Throw }
import ../rules/throws { mirrored_if, watch }

fn is_up(events: [Event], tick: Tick) -> Bool {
  seen = events.filter(event => event.is_crossing())
  seen.last_where(event => event.at <= tick)?.is_sunrise() else seen[0].is_sunset()
}

fn expect_true_view(double: Double, events: [Event]) {
  optics = Optics(double)
  turns =
    events.filter(event => event.sight is :turn(_) and double.first <= event.at <= double.last)
  [one, other] =
    turns.map(turn => optics.sun_from_top(turn.at)) else panic("a double has two turns")
  expect (one - other).abs() >= 4.0 * optics.sun_radius
  expect [one, other].all(place => optics.sun_radius < place < 1.0 - optics.sun_radius)

  (from, to) = (max(double.first - ticks_per_week, 0), min(double.last + ticks_per_week, last_tick))
  ticks = events.flat_map(event => [event.at - 1, event.at])
    + List.filled_by(21, i => from + (to - from) * i / 20)
  for tick in ticks {
    if from <= tick <= to {
      expect (optics.sun_from_top(tick) < optics.horizon) == is_up(events, tick)
    }
  }
}

// Returns how many spyglasses the throw has.
fn expect_true_views(throw: Throw, commission: Commission) -> Int {
  (planet, events) = watch(throw)
  doubles = slight_doubles(planet, events, evidence(commission, events))
  for double in doubles {
    expect_true_view(double, events)
    expect double_near([double], min(double.last + ticks_per_week, last_tick)) is not none
    if double.last + ticks_per_week < last_tick {
      expect double_near([double], double.last + ticks_per_week + 1) is none
    }
  }

  doubles.size
}

data Aim {
  speed: Int where 130 <= it <= 375,
  heading: Int where 25 <= it <= 155,
  first_spin: Int where 1 <= it <= 5,
  percent_up: Int where 0 <= it <= 100,
  is_mirrored: Bool,
}

// For each spin whose sun turns back a little, the cottage is put where that's on a horizon.
test "both turns are in sight and two sun-widths apart, and the sun is up when the record says" (
  aim: Aim,
) {
  for spin in aim.first_spin..=400 by 5 {
    drawn = Throw { speed: aim.speed, heading: aim.heading, spin, cottage: 0 }
    throw = mirrored_if(aim.is_mirrored, drawn)
    :orbits(orbit) = fate_of(throw) else return
    planet = Planet { orbit, throw }
    angles = planet.turns().map(turn => planet.sun_angle(turn.at).to_degrees())
    for i in 1..min(angles.size, 3) {
      if (angles[i] - angles[i - 1]).abs() > 30.0 { continue }
      between = angles[i - 1] + (angles[i] - angles[i - 1]) * F64(aim.percent_up) / 100.0
      for horizon in [90, 270] {
        cottage = (horizon - between.round().to_int_clamped()).floor_mod(360)
        _ = expect_true_views(Throw { ..throw, cottage }, :encore)
      }
    }
  }
}

test "only a marked double that turns back by less than two hours has a spyglass" {
  (commission, (speed, heading, spin, cottage), count) = each(
    (Commission.encore, (267, 90, 150, 0), 2),
    (Commission.double_sunrise, (267, 90, 150, 0), 1),
    (Commission.two_dawns, (267, 90, 150, 0), 0),
    (Commission.encore, (300, 62, 215, 51), 1),
    (Commission.double_sunrise, (250, 121, 127, 254), 0),
    (Commission.double_sunrise, (300, 62, 164, 97), 0),
  )
  expect expect_true_views(Throw { speed, heading, spin, cottage }, commission) == count
}

// The layout makes the cottage's view at most 1.4 times as tall as it's wide. The sun's center
// keeps within it, and its radius is at most 0.16 of the height.
data Scene {
  width: Int where 298 <= it <= 800,
  height: Int where 200 <= it <= 560,
  percent_across: Int where 0 <= it <= 100,
  percent_radius: Int where 1 <= it <= 16,
}

test "wherever the sun is, the glass is beside it, within the view, and large enough to use" (
  scene: Scene,
) {
  view_size = Vector(F64(scene.width), min(F64(scene.height), 1.4 * F64(scene.width)))
  radius = view_size.y * F64(scene.percent_radius) / 100.0
  for percent in [scene.percent_across, 50] {
    sun = Vector(view_size.x * F64(percent) / 100.0, 0.3 * view_size.y)
    perch = Perch.clear_of(sun, radius, view_size)
    left = if perch.side == :east { inset } else { view_size.x - inset - perch.width }

    // The rim is 4 pixels wide.
    (from, to) = (left - 4.0, left + perch.width + 4.0)
    expect to < sun.x - radius or sun.x + radius < from
    expect 0.0 < from and to < view_size.x and perch.width > 60.0
  }
}
