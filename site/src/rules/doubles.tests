import ./evidence { evidence }
import ./observe { outcome_of }
import ./throw { Throw, first_throw }
import ./throws { planet_of }

test "of two doubles within a week, the spyglass is on the nearer" {
  planet = planet_of(first_throw)
  dawn = Double { planet, horizon: :east, first: 50_000, last: 100_000, turns: (60_000, 90_000) }
  dusk = Double { planet, horizon: :west, first: 105_000, last: 200_000, turns: (120_000, 180_000) }
  expect [39_999, 40_000, 100_000, 102_000, 103_000, 105_000].map(
    now => double_near([dawn, dusk], now)?.horizon
  ) == [none, some(:east), some(:east), some(:east), some(:west), some(:west)]
}

// A degree is four minutes on the sundial, and these whole degrees can be up to one out.
test "a double has a spyglass just when its sun turns back by less than two hours" {
  var has_spyglass = List<Bool>()
  for spin in 185..=220 {
    for cottage in 0..360 by 10 {
      :seen(planet, record) = outcome_of(Throw { ..first_throw, spin, cottage }) else continue
      marks = evidence(:double_sunrise, record.events)
      if marks.size != 3 or not marks[0].is_sunrise() { continue }
      turns = planet.turns().filter(turn => marks[0].at < turn.at < marks[2].at)
      minutes = 4 * (planet.sun_degrees(turns[0].at) - planet.sun_degrees(turns[1].at)).abs()
      is_slight = not slight_doubles(planet, record.events, marks).is_empty()
      expect minutes == 120 or is_slight == (minutes < 120)
      has_spyglass.push(is_slight)
    }
  }

  expect has_spyglass.has(true) and has_spyglass.has(false)
}
