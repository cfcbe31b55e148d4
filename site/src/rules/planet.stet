// A planet that stayed in orbit, and where the sun stands in its cottage's sky.
import math { pi, tau }
import ./calendar { Tick, in_years, last_tick, nearest_tick, years_watched }
import ./orbit { Orbit }
import ./record { Side }
import ./throw { Throw }

pub data Planet { orbit: Orbit, throw: Throw }

// A moment at which the sun stops, and sets off the other way.
pub data Turn { at: Tick, toward: Side }

// The direction in space that's straight up from the cottage.
pub fn Planet.facing(self, tick: Tick) -> F64 {
  F64(@throw.cottage).to_radians() + tau * F64(@throw.spin) / 100.0 * in_years(tick)
}

// The sun's place, counting whole turns. It's 0 at midnight, a quarter turn on the eastern horizon,
// half a turn overhead, and three quarters on the western horizon.
pub fn Planet.sun_angle(self, tick: Tick) -> F64 { @facing(tick) - @orbit.angle_at(in_years(tick)) }

// The same in whole degrees, which is what the record goes by.
pub fn Planet.sun_degrees(self, tick: Tick) -> Int { whole_degrees(@sun_angle(tick)) }

// How far short of a whole degree the sun can be, and still be rounded up to it.
pub const rounding = 0.0005 * pi / 180.0

pub fn whole_degrees(sun_angle: F64) -> Int {
  // Without rounding, a sun that stands still on the horizon would flicker with the last bit.
  thousandths = (sun_angle.to_degrees() * 1000.0).round().to_int_clamped()
  thousandths.floor_div(1000)
}

// The sun stops whenever the planet goes round the star just as fast as it spins.
pub fn Planet.turns(self) -> List<Turn> {
  anomaly = @orbit.anomaly_with_rate(@spin_with_orbit()) else return []
  (near_star, far_from_star) = if @orbit.sense > 0.0 {
    (Side.east, Side.west)
  } else {
    (Side.west, Side.east)
  }

  var turns = List<Turn>()
  for year in 0..=years_watched {
    for (offset, toward) in [(-anomaly, near_star), (anomaly, far_from_star)] {
      at = nearest_tick(@orbit.time_of(tau * F64(year) + offset))
      if 0 < at < last_tick { turns.push(Turn { at, toward }) }
    }
  }

  turns
}

// The anomalies between which the sun runs against its drift over the whole year.
pub fn Planet.backward_stretch(self) -> (F64, F64)? {
  anomaly = try @orbit.anomaly_with_rate(@spin_with_orbit())
  if @spin_sets_drift() { (-anomaly, anomaly) } else { (anomaly, tau - anomaly) }
}

pub fn Planet.is_sun_backward(self, tick: Tick) -> Bool {
  outruns_spin = @orbit.rate_at(in_years(tick)) > @spin_with_orbit()
  @backward_stretch() is not none and outruns_spin == @spin_sets_drift()
}

// From one turn a year upward, the spin sets the sun's usual direction, so any backward run comes
// where the planet hurries. Below that the orbit sets it, so it comes where the planet is slow.
pub fn Planet.spin_sets_drift(self) -> Bool { @spin_with_orbit() >= 1.0 }

fn Planet.spin_with_orbit(self) -> F64 { @orbit.sense * F64(@throw.spin) / 100.0 }

// The time that a sundial would show, if it worked at night too.
pub fn sundial(sun_angle: F64) -> Text {
  minutes = (sun_angle / tau * 1440.0).round().to_int_clamped().floor_mod(1440)
  "{(minutes / 60).zero_pad(2)}:{(minutes % 60).zero_pad(2)}"
}

expect sundial(pi / 2.0) == "06:00"
expect sundial(-pi / 24.0) == "23:30"
expect sundial(tau - 1e-9) == "00:00"
