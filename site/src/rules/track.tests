import ./throw { Throw }
import ./throws { planet_of }

test "each backward run lasts from one of the sun's turns to the next" {
  throw = each(
    Throw { speed: 230, heading: 90, spin: 150, cottage: 0 },
    Throw { speed: 230, heading: 270, spin: -150, cottage: 0 },
    Throw { speed: 350, heading: 90, spin: 80, cottage: 0 },
  )
  planet = planet_of(throw)
  var ends = List<Int>()
  each_backward_run(track_of(planet), run => ends.extend([run[0].at, run[run.size - 1].at]))
  expect ends.size == 6
  for i, turn in planet.turns() { expect (ends[i] - turn.at).abs() < 2500 }
}
