import ./throw { Degrees, Speed }

fn fling(speed: Speed, heading: Degrees) -> Throw { Throw { speed, heading, spin: 0, cottage: 0 } }

expect fate_of(fling(0, 90)) is :lost(:hits_star)
expect fate_of(fling(500, 90)) is :lost(:escapes)

test "a path through the star that leaves its reach ends in whichever comes first" {
  expect fate_of(fling(500, 180)) is :lost(:hits_star)
  expect fate_of(fling(500, 0)) is :lost(:escapes)
  expect fate_of(fling(200, 0)) is :lost(:hits_star)
}

// By hand, the limits are 30 * sqrt(0.2 / 1.1) = 12.79 and 30 * sqrt(8 / 5) = 37.95 km/s.
test "a sideways throw orbits from 12.8 to 37.9 km/s" {
  heading = each(90, 270)
  expect fate_of(fling(127, heading)) is :lost(:hits_star)
  expect fate_of(fling(128, heading)) is :orbits(_)
  expect fate_of(fling(379, heading)) is :orbits(_)
  expect fate_of(fling(380, heading)) is :lost(:escapes)
}

// This model knows only Newton's law of gravity, which it follows in small steps.
data Body { position: Vector, velocity: Vector, time: F64 = 0.0 }

fn Body.advance(edit self, at_most: F64) {
  step = min(0.001 * @position.length().pow(1.5), at_most)
  @position += @velocity * (step / 2.0)
  @velocity -= @position * (step / @position.length().powi(3))
  @position += @velocity * (step / 2.0)
  @time += step
}

// The model isn't exact, so `margin` moves both limits, outward if it's positive.
fn stepped_loss(throw: Throw, margin: F64) -> Loss? {
  var body = Body { position: Vector(1.0, 0.0), velocity: throw.velocity() }
  while body.time < 26.0 {
    body.advance(1.0)
    if body.position.length() <= 0.1 * (1.0 - margin) { return :hits_star }
    if body.position.length() >= 4.0 * (1.0 + margin) { return :escapes }
  }

  none
}

test "a throw's fate is the one that gravity gives it" (speed: Speed, heading: Degrees) {
  throw = fling(speed, heading)
  loss: Loss? = if fate_of(throw) is :lost(how) { how } else { none }
  expect loss == stepped_loss(throw, 1e-4) or loss == stepped_loss(throw, -1e-4)
}

test "an orbit goes where gravity takes it" (speed: Speed, heading: Degrees, hundredths: u8) {
  throw = fling(speed, heading)
  :orbits(orbit) = fate_of(throw) else return
  years = F64(hundredths) / 100.0
  time = years * tau * orbit.semi_major_axis.pow(1.5)
  var body = Body { position: Vector(1.0, 0.0), velocity: throw.velocity() }
  while body.time < time - 1e-9 { body.advance(time - body.time) }
  expect (orbit.position_at(years) - body.position).length() < 0.002
}
