import ./diary { noon, rise, saw, set, short_days }
import ./observe { outcome_of }
import ./throw { Throw, first_throw }
import ./throws { mercury_throw }

test "a double sunrise is on one horizon, and within 26 weeks" {
  order = Commission.double_sunrise
  expect order.is_met([rise(1.0), saw(2.0, :turn(:east)), set(3.0, :east), rise(27.0)])
  expect order.is_met([set(0.5), rise(1.0, :west), set(3.0), rise(5.0, :west)])
  expect not order.is_met([rise(1.0), set(3.0, :east), rise(27.0001)])
  expect not order.is_met([rise(1.0), set(3.0, :west), rise(5.0)])
  expect not order.is_met([set(1.0), rise(3.0, :west), set(5.0)])
}

test "each of the three years needs exactly two dawns" {
  order = Commission.two_dawns
  expect order.is_met(short_days([10.0, 52.0, 60.0, 70.0, 110.0, 156.0]))
  expect not order.is_met(short_days([10.0, 52.0001, 60.0, 70.0, 110.0, 150.0]))
  expect not order.is_met(short_days([10.0, 30.0, 60.0, 70.0, 110.0]))
  expect not order.is_met(short_days([10.0, 30.0, 60.0, 70.0, 110.0, 120.0, 130.0]))
}

test "one unbroken noon has to fill 40% of a whole day" {
  order = Commission.lingering_noon
  expect order.is_met([rise(10.0)] + noon(15.0, 23.0) + [set(30.0)])
  expect not order.is_met([rise(10.0)] + noon(15.0, 22.9999) + [set(30.0)])
  expect not order.is_met([rise(10.0)] + noon(12.0, 18.0) + noon(19.0, 25.0) + [set(30.0)])
  expect not order.is_met([rise(10.0)] + noon(15.0, 150.0))
  expect not order.is_met(noon(1.0, 40.0) + [set(41.0)] + short_days([50.0]))
}

test "every dawn has to be in the west, and every year needs one" {
  order = Commission.western_dawn
  expect order.is_met(short_days([10.0, 60.0, 110.0], :west))
  expect not order.is_met(short_days([10.0, 20.0, 110.0], :west))
  expect not order.is_met(short_days([10.0, 60.0, 110.0], :west) + [rise(150.0)])
}

test "a shy sun comes up every year, and is never overhead, even at the start" {
  order = Commission.shy_sun
  peeks = [10.0, 60.0, 110.0].flat_map(week => [rise(week), set(week + 5.0, :east)])
  expect order.is_met(peeks)
  expect not order.is_met(peeks[2..])
  expect not order.is_met([saw(1.0, :noon_ends), set(5.0, :east)] + peeks)
  expect not order.is_met(peeks + [rise(140.0), saw(150.0, :noon_begins)])
}

test "a day without end begins in the first year" {
  order = Commission.endless_day
  expect order.is_met([set(3.0), rise(52.0)] + noon(90.0, 100.0))
  expect not order.is_met([rise(53.0)])
  expect not order.is_met([rise(1.0), set(156.0)])
}

test "three noons have to fall in the same day" {
  order = Commission.three_noons
  two = [rise(1.0)] + noon(2.0, 3.0) + noon(4.0, 5.0)
  expect order.is_met(two + noon(6.0, 7.0) + [set(8.0)])
  expect not order.is_met(two + [set(6.0), rise(7.0)] + noon(8.0, 9.0) + [set(10.0)])
}

test "an encore doubles both ends of the same day" {
  order = Commission.encore
  dawn: List<Event> = [rise(1.0), set(2.0, :east), rise(3.0)]
  dusk: List<Event> = [set(50.0), rise(51.0, :west), set(76.0)]
  expect order.is_met(dawn + dusk)
  expect not order.is_met(dawn + dusk[..2] + [set(76.1)])
  expect not order.is_met(dawn + [set(20.0), rise(30.0)] + dusk)
}

table solution(commission: Commission) -> Throw {
  :double_sunrise => Throw { ..first_throw, cottage: 55 }
  :two_dawns      => Throw { speed: 300, heading: 90, spin: 300, cottage: 0 }
  :lingering_noon => Throw { ..mercury_throw, cottage: 90 }
  :western_dawn   => Throw { ..first_throw, spin: 0 }
  :shy_sun        => Throw { speed: 250, heading: 90, spin: 100, cottage: 90 }
  :endless_day    => Throw { speed: 300, heading: 90, spin: 110, cottage: 75 }
  :three_noons    => Throw { speed: 230, heading: 90, spin: 150, cottage: 90 }
  :encore         => mercury_throw
}

fn meets(throw: Throw, commission: Commission) -> Bool {
  outcome_of(throw) is :seen(_, record) and commission.is_met(record.events)
}

test "every commission can be met, but none by the throw that the page opens with" {
  for commission in Commission.all {
    expect meets(solution(commission), commission)
    expect not meets(first_throw, commission)
  }
}

test "three turns a year give two dawns, even if one falls just as a year ends" {
  throw = Throw { speed: 300, heading: 90, spin: 300, cottage: each(0, 90, 270) }
  expect meets(throw, :two_dawns)
  expect meets(Throw { ..throw, heading: 270, spin: -300 }, :two_dawns)
}
