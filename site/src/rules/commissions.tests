import ./diary { noon, rise, saw, set, short_days }

test "a double sunrise is on one horizon, and within 13 weeks" {
  order = Commission.double_sunrise
  expect order.is_met([rise(1.0), saw(2.0, :turn(:east)), set(3.0, :east), rise(14.0)])
  expect order.is_met([set(0.5), rise(1.0, :west), set(3.0), rise(5.0, :west)])
  expect not order.is_met([rise(1.0), set(3.0, :east), rise(14.0001)])
  expect not order.is_met([rise(1.0), set(3.0, :west), rise(5.0)])
  expect not order.is_met([set(1.0), rise(3.0, :west), set(5.0)])
}

test "each of the three years needs exactly two dawns" {
  order = Commission.two_dawns
  expect order.is_met(short_days([10.0, 52.0, 60.0, 70.0, 110.0, 156.0]))
  expect not order.is_met(short_days([10.0, 52.0001, 60.0, 70.0, 110.0, 150.0]))
  expect not order.is_met(short_days([10.0, 30.0, 60.0, 70.0, 110.0]))
  expect not order.is_met(short_days([10.0, 30.0, 60.0, 70.0, 110.0, 120.0, 130.0]))
}

test "one unbroken noon has to fill 40% of a whole day" {
  order = Commission.lingering_noon
  expect order.is_met([rise(10.0)] + noon(15.0, 23.0) + [set(30.0)])
  expect not order.is_met([rise(10.0)] + noon(15.0, 22.9999) + [set(30.0)])
  expect not order.is_met([rise(10.0)] + noon(12.0, 18.0) + noon(19.0, 25.0) + [set(30.0)])
  expect not order.is_met([rise(10.0)] + noon(15.0, 150.0))
  expect not order.is_met(noon(1.0, 40.0) + [set(41.0)] + short_days([50.0]))
}
