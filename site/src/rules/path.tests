fn ends_as_fated(throw: Throw) -> Bool {
  :lost(loss) = fate_of(throw) else return true
  end = path_of(throw).last() else panic("the path is empty")
  end.length().is_near(if loss == :escapes { 4.0 } else { 0.1 }, 0.01)
}

test "a lost planet's path ends where its fate says" (throw: Throw) { expect ends_as_fated(throw) }

test "a path that just misses one fate goes on to the other" {
  expect ends_as_fated(Throw { speed: 412, heading: 161, spin: 0, cottage: 0 })
  expect ends_as_fated(Throw { speed: 368, heading: 13, spin: 0, cottage: 0 })
}
