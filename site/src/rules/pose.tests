import ./calendar { last_tick, ticks_per_week }
import ./observe { outcome_of }

fn expect_days_as_recorded(throw: Throw) {
  :seen(planet, record) = outcome_of(throw) else return
  crossings = record.events.filter(event => event.is_crossing())
  var ticks: List<Tick> = crossings.flat_map(event => [event.at - 1, event.at])
  for tick in 0..=last_tick by ticks_per_week { ticks.push(tick) }

  for tick in ticks {
    is_up =
      crossings.first_where(event => event.at > tick)?.is_sunset() else (record.zone != :below)
    expect Pose.in_orbit(planet, tick).is_day() == is_up
    if tick == 0 { expect Pose.in_hand(throw).is_day() == is_up }
  }
}

test "it's day in the pictures just when the record has the sun up" (throw: Throw) {
  expect_days_as_recorded(throw)
}

test "the pictures and the record agree about a sun that starts on the horizon, or stays there" {
  (heading, spin) = each((90, 100), (90, 99), (90, 101), (270, -100), (270, -99), (270, -101))
  expect_days_as_recorded(Throw { speed: 300, heading, spin, cottage: each(90, 270) })
}
