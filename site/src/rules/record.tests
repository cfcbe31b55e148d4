fn sights_after(start: Zone, moves: [Side]) -> List<Sight> {
  var record = Record(start)
  for toward in moves { record.move_sun(record.now, toward) }
  record.events.map(event => event.sight)
}

test "an ordinary day runs from east to west" {
  expect sights_after(:below, [:west, :west, :west, :west])
    == [:sunrise(:east), :noon_begins, :noon_ends, :sunset(:west)]
}

test "a backward day runs from west to east" {
  expect sights_after(:below, [:east, :east, :east, :east])
    == [:sunrise(:west), :noon_begins, :noon_ends, :sunset(:east)]
}

test "a sun that turns back sets where it rose" {
  expect sights_after(:below, [:west, :east, :west])
    == [:sunrise(:east), :sunset(:east), :sunrise(:east)]
}
