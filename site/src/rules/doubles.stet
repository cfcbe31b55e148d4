// The marked double sunrises and sunsets that are too slight to see without a spyglass.
import math { pi }
import ./calendar { Tick, week_after, week_before }
import ./findings { crossings, rises_twice, sets_twice }
import ./planet { Planet, rounding }
import ./record { Event, Side }

// Two hours on the sundial.
const widest_swing = pi / 6.0

// It runs from its first crossing to its third. The sun turns once above the sea, and once below.
pub data Double { planet: Planet, horizon: Side, first: Tick, last: Tick, turns: (Tick, Tick) }

pub fn slight_doubles(planet: Planet, events: [Event], marks: [Event]) -> List<Double> {
  var doubles = List<Double>()
  for three in crossings(marks).chunks(3) {
    [first, second, third] = three else continue
    if not rises_twice(first, second, third) and not sets_twice(first, second, third) { continue }

    // A turn that shares its tick with a crossing comes after it.
    turns = events.filter(event => event.sight is :turn(_) and first.at <= event.at < third.at)
    double = Double {
      planet,
      horizon: if first.sight is :sunrise(:east) | :sunset(:east) { :east } else { :west },
      first: first.at,
      last: third.at,
      turns: (turns[0].at, turns[1].at),
    }

    if double.swing() < widest_swing { doubles.push(double) }
  }

  doubles
}

// The double that's within a week of this moment, or the nearer if two are.
pub fn double_near(doubles: [Double], now: Tick) -> Double? {
  near = doubles.filter(double => week_before(double.first) <= now <= week_after(double.last))
  near.min_by(double => max(double.first - now, now - double.last))
}

// The angle by which the sun turns back.
pub fn Double.swing(self) -> F64 {
  (@planet.sun_angle(@turns.0) - @planet.sun_angle(@turns.1)).abs()
}

// The angle from this horizon to the sun, which is positive by day. A spyglass is strong enough to
// show the record's rounding, so this puts the horizon just where the record does.
pub fn Double.sun_height(self, tick: Tick) -> F64 {
  angle = @planet.sun_angle(tick) + rounding
  past_horizon = if @horizon == :east { angle - pi / 2.0 } else { 1.5 * pi - angle }
  (past_horizon + pi).floor_mod(2.0 * pi) - pi
}
