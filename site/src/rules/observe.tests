import ./calendar { ticks_per_week }
import ./record { Event, Sight }
import ./throws { events_of, mercury_throw }

fn in_weeks(event: Event) -> (Text, Sight) {
  ((F64(event.at) / F64(ticks_per_week)).to_fixed(1), event.sight)
}

test "two turns a year on a circle make one even day each year" {
  events = events_of(Throw { speed: 300, heading: 90, spin: 200, cottage: 0 })
  expect events.size == 12
  expect events[..5].map(in_weeks) == [
    ("13.0", :sunrise(:east)),
    ("23.8", :noon_begins),
    ("28.2", :noon_ends),
    ("39.0", :sunset(:west)),
    ("65.0", :sunrise(:east)),
  ]
}

test "a sun that's locked on the horizon never rises or sets" {
  expect events_of(Throw { speed: 300, heading: 90, spin: 100, cottage: each(90, 270) }).is_empty()
}

test "a sun that starts exactly on the horizon is up at 06:00, and down at 18:00" {
  morning = events_of(Throw { speed: 300, heading: 90, spin: 110, cottage: 90 })
  expect not morning.any(event => event.is_crossing())
  evening = events_of(Throw { speed: 300, heading: 270, spin: -110, cottage: 270 })
  expect in_weeks(evening[0]) == ("0.0", :sunrise(:west))
}

// On Mercury, the sun runs backward for about 8 of the 88 Earth days in a year, or 4.8 of 52 weeks.
test "Mercury's sun turns back for as long as the real one does" {
  events = events_of(mercury_throw)
  expect events[..5].map(event => event.sight)
    == [:sunrise(:east), :turn(:east), :sunset(:east), :turn(:west), :sunrise(:east)]
  expect 47_000 < events[3].at - events[1].at < 52_000
}

test "the record agrees with a look at the sky twice a week" (throw: Throw) {
  :seen(planet, record) = outcome_of(throw) else return
  crossings = record.events.filter(event => event.is_crossing())
  for tick in 0..=last_tick by ticks_per_week / 2 {
    height = -planet.sun_angle(tick).cos()
    if height.abs() < 1e-4 { continue }
    is_up = match crossings.first_where(event => event.at > tick) {
      some(next) => next.is_sunset()
      none => record.zone != :below
    }

    expect is_up == (height > 0.0)
  }
}

test "the sun only moves the way that its latest turn says" (throw: Throw) {
  :seen(planet, _) = outcome_of(throw) else return
  turns = planet.turns()
  for i, turn in turns {
    until = turns.get(i + 1)?.at else last_tick
    for tick in turn.at..until - 1000 by 1000 {
      is_westward = planet.sun_angle(tick + 1000) > planet.sun_angle(tick)
      expect is_westward == (turn.toward == :west)
    }
  }
}
